import test_tabs { css }
import server/scenarios { becomes_true }
import ./account { joined }
import ./main { play }
import ./scenes { new_repair }

test "the history says who did what, and leaves out what was refused or changed nothing"
    with scenarios, test_tabs {
  play(() => {
    repair = new_repair(100)
    repair.add("Screen", 120)
    expect repair.start(0) fails _
    repair.set_ceiling(150)
    repair.set_ceiling(150)
    repair.complete(0)
    repair.set_cost(0, 110)
    repair.set_ceiling(115)
    repair.add("Fan", 30)
    repair.withdraw(1)
    repair.stop(110)
    repair.hand_back(110)
    expect repair.customers_tab().texts(css(".deed")).reversed() == [
      "You checked it in, with a ceiling of $100.00",
      "tom added “Screen” for $120.00",
      "You raised the ceiling from $100.00 to $150.00",
      "tom started “Screen”",
      "tom finished “Screen”",
      "tom lowered “Screen” from $120.00 to $110.00",
      "You lowered the ceiling from $150.00 to $115.00",
      "tom added “Fan” for $30.00",
      "tom withdrew “Fan”",
      "You stopped the job, with $110.00 to pay",
      "tom took $110.00 and handed it back",
    ]
  })
}

test "the customer and the shop write to each other, until the computer has left"
    with scenarios, test_tabs {
  play(() => {
    repair = new_repair(100)
    (anns, toms) = (repair.customers_tab(), repair.technicians_tab())
    anns.type("Write to the shop", "Are my photos safe?")
    anns.click("Send")
    toms.type("Write to ann", "They are.")
    toms.click("Send")
    expect becomes_true(
      15s,
      () => anns.texts(css(".bubble")) == ["They are.", "Are my photos safe?"],
    )

    (stranger, greeting) = (joined("mal"), Server.history.send_message(repair.id, "Hello"))
    expect stranger.send(greeting) fails e and e.kind is :not_found
    expect stranger.send(Server.history.list(repair.id)) fails e and e.kind is :not_found

    repair.mark_ready()
    repair.hand_back(0)
    expect repair.customer.send(greeting) fails e and e.message.contains("already been picked up")
  })
}
