// A change's name, which leads to the reviews that have it. Wherever a name is shown, it's in a
// <bdi>, so that one in Hebrew or Arabic runs from right to left, apart from the text beside it.
pub view ChangeLink(recipe_id: Text, change_id: Text, children: view()) {
  <a href="/recipes/{recipe_id}/reviews?change={change_id}"><bdi>children()</bdi></a>
}
