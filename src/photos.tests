import codec
import test_tabs { css }
import server/scenarios { anonymous }
import ./helpers/accounts { joined, signed_in }
import ./helpers/examples { banana_bread, one_pixel }
import ./helpers/steps { posted }
import ./main { play }

test "an editor adds a photo that anyone can see, and removes it" with scenarios, test_tabs {
  play(() => {
    id = posted(banana_bread())
    tab = signed_in("admin").open_tab("/recipes/{id}")
    tab.add_file("loaf.png", "image/png", one_pixel().bytes)
    tab.type(css("input[type=file]"), "loaf.png")
    expect test_tabs.becomes_true(30s, () => tab.count(css("img.cover")) == 1)
    expect anonymous().get("/photos/{id}").header("content-type") == "image/jpeg"
    tab.click("Manage")
    tab.click("Remove photo")
    expect anonymous().get("/photos/{id}").status() == 404
  })
}

test "a cook's photo, a file that's no picture and a stale removal are refused" with scenarios {
  play(() => {
    (id, admin) = (posted(banana_bread()), signed_in("admin"))
    expect joined("ann").send(Server.photos.set(id, one_pixel())) fails e and e.kind is :forbidden
    var script = one_pixel()
    script.bytes = "<script></script>".bytes
    expect admin.send(Server.photos.set(id, script)) fails e
      and e.message.contains("isn't a picture")
    admin.send(Server.photos.set(id, one_pixel()))
    expect admin.send(Server.photos.remove(id, "older")) fails e and e.message.contains("replaced")
  })
}

test "a picture's transparent parts come out white" with scenarios, test_tabs {
  clear =
    "iVBORw0KGgoAAAANSUhEUgAAAAEAAAABCAQAAAC1HAwCAAAAC0lEQVR4nGNgYAAAAAMAAbitOmMAAAAASUVORK5CYII="
  white =
    "iVBORw0KGgoAAAANSUhEUgAAAAEAAAABCAQAAAC1HAwCAAAAC0lEQVR4nGP4/x8AAwAB//wl3FEAAAAASUVORK5CYII="
  play(() => {
    served = [clear, white].map(png => {
      id = posted(banana_bread())
      tab = signed_in("admin").open_tab("/recipes/{id}")
      tab.add_file("loaf.png", "image/png", codec.from_base64(png) else panic("that's Base64"))
      tab.type(css("input[type=file]"), "loaf.png")
      expect test_tabs.becomes_true(30s, () => tab.count(css("img.cover")) == 1)
      anonymous().get("/photos/{id}").bytes()
    })

    expect served[0] == served[1]
  })
}
