import icons { Icon }
import ../../share/recipe { Course }

pub view Cover(recipe_id: Str, photo_id: Text?, course: Course) {
  if photo_id is some(version) {
    <img class="cover" src="/photos/{recipe_id}?version={version}" alt="" loading="lazy"/>
  } else {
    <Placeholder course={course}/>
  }
}

// A plate on a checked cloth, in the course's color.
view Placeholder(course: Course) {
  <div class="cover cloth cloth-{course.name}" aria-hidden="true">
    <div class="plate">
      match course {
        :main => <Icon name={icons.cooking_pot}/>
        :soup => <Icon name={icons.soup}/>
        :side => <Icon name={icons.salad}/>
        :breakfast => <Icon name={icons.egg_fried}/>
        :baking => <Icon name={icons.croissant}/>
        :dessert => <Icon name={icons.cake_slice}/>
      }
    </div>
  </div>
}
