import server/scenarios { anonymous, kill, start }
import ./account { joined, signed_in }
import ./examples { banana_bread }
import ./main { play }
import ./catalog

// Has the admin post a recipe, and returns its id.
pub fn posted(content: Content) -> Text { signed_in("admin").send(Server.editor.post(content)) }

test "neither a cook nor a visitor can post a recipe" with scenarios {
  play(() => {
    posting = Server.editor.post(banana_bread())
    expect joined("ann").send(posting) fails e and e.kind is :forbidden
    expect anonymous().send(posting) fails e and e.kind is :signed_out
  })
}

test "a recipe is posted once, even if it's sent again after a restart" with scenarios {
  play(() => {
    same_call = signed_in("admin").with_header("idempotency-key", "k1")
    id = same_call.send(Server.editor.post(banana_bread()))
    kill()
    start([])
    expect same_call.send(Server.editor.post(banana_bread())) == id
    expect anonymous().send(Server.catalog.list()).size == 1
  })
}
