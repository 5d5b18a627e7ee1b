import icons { Icon }
import ../../share/recipe { Course }

// A plate on a checked cloth, in the course's color.
pub view Cover(course: Course) {
  <div class="cover cloth cloth-{course.name}" aria-hidden="true">
    <div class="plate">
      match course {
        :main => <Icon name={icons.cooking_pot}/>
        :soup => <Icon name={icons.soup}/>
        :side => <Icon name={icons.salad}/>
        :breakfast => <Icon name={icons.egg_fried}/>
        :baking => <Icon name={icons.croissant}/>
        :dessert => <Icon name={icons.cake_slice}/>
      }
    </div>
  </div>
}
