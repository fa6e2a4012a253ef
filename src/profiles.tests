import server/scenarios { anonymous }
import ./account { joined }
import ./main { play }

with scenarios

test "a volunteer can add an animal, and a visitor can't" {
  play(() => {
    adding = Server.profiles.add(Details { name: "Biscuit" })
    expect not joined("vera").send(adding).is_empty()
    expect anonymous().send(adding) fails e and e.kind is :signed_out
  })
}
