import test_tabs { css }
import server/scenarios
import ./account { joined, signed_in }
import ./main { play }
import ./people { invited }

with scenarios

test "a senior starts a class, which only they and an admin see" with test_tabs {
  play(() => {
    ((sam, _), (tess, _)) = (invited("sam", :senior), invited("tess", :senior))
    tab = sam.open_tab("/")
    tab.click("New class")
    tab.type("Name of the class", "Spring intake")
    tab.click("Create class")
    expect tab.texts(css(".class-card h2")) == ["Spring intake"]
    expect tess.send(Server.classes.mine()).is_empty()
    expect signed_in("admin").send(Server.classes.mine()).size == 1
  })
}

test "a trainee can't start a class" with test_tabs {
  play(() => {
    ann = joined("ann")
    expect not ann.open_tab("/").is_visible("New class")
    expect ann.send(Server.classes.start("Mine")) fails e and e.kind is :forbidden
  })
}
