// A change's name, which leads to the reviews that have it.
pub view ChangeLink(recipe_id: Text, change_id: Text, children: view()) {
  <a href="/recipes/{recipe_id}/reviews?change={change_id}">children()</a>
}
