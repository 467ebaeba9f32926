// Scenes in which a butcher picks the customer for a new order.
import test_tabs { BrowserTab, css }
import unicode
import server/scenarios { TestClient }
import ./account { joined }
import ./helpers/scene { posing_as_ann, sams_shop }
import ./helpers/tabs { hanging_field }
import ./main { play }
import ./orders
import ./people { id_of }

with scenarios, test_tabs

fn opening(butcher: TestClient) -> BrowserTab {
  tab = butcher.open_tab("/")
  tab.click("Open an order")
  tab
}

// What each choice begins with.
fn offered(tab: BrowserTab, typed: Str) -> List<Text> {
  tab.type("Customer", typed)
  tab.texts(css("[role=option]")).map(choice => Text(choice.cut(' ').0))
}

fn open_the_order(tab: BrowserTab) {
  tab.type("Farm", "Hill Farm")
  tab.type("Animal's tag", "41")
  tab.type("Cutting day", "2027-03-12")
  tab.type(hanging_field, "401.3")
  tab.click("Open the order")
}

fn order_count(customer: TestClient) -> Int { customer.send(Server.orders.mine()).size }

test "an address and Enter pick its owner, and not a stranger or a longer address" {
  set_time_limit(2m)
  play(() => {
    sam = sams_shop(:standard)
    (stranger, jobo) = (joined("aaa", called: posing_as_ann), joined("jobo"))
    (ann, bo) = (joined("ann", called: "Ann Lee"), joined("bo"))
    (typed, address, owner) =
      each(("ANN@example.com", "ann@example.com", ann), ("bo@example.com", "bo@example.com", bo))
    tab = opening(sam)
    choices = offered(tab, typed)
    tab.press("enter")
    picked = tab.value("Customer")
    open_the_order(tab)
    expect [owner, stranger, jobo].map(order_count) == [1, 0, 0]
    expect choices == [address] and picked.starts_with("{address} ")
    expect tab.is_visible(address)
  })
}

test "a customer with a line break in their name can be picked" {
  play(() => {
    (sam, ann) = (sams_shop(:standard), joined("ann", called: "Ann\r\nLee\u{0}\t"))
    tab = opening(sam)
    tab.type("Customer", "ann@example.com")
    tab.press("enter")
    open_the_order(tab)
    expect order_count(ann) == 1
  })
}

test "an address doesn't offer one that has a Kelvin sign for its k, or a long s" {
  play(() => {
    sam = sams_shop(:standard)
    for name in ["\u{212A}risti", "kri\u{17F}ti", "kristi"] {
      sam.send(Server.people.invite("Kristi", "{name}@example.com", :customer))
    }

    expect offered(opening(sam), " KRISTI@example.com ") == ["kristi@example.com"]
  })
}

test "a word is found in any address or name, an address only at its start, and nobody disabled" {
  play(() => {
    sam = sams_shop(:standard)
    for (name, called) in [("bo", "Bo Lee"), ("leeann", "Cy Moss"), ("di", "Di Lee")] {
      _ = joined(name, called: called)
    }

    sam.send(Server.people.set_disabled(id_of(sam, "di"), true))
    tab = opening(sam)
    expect offered(tab, "lee") == ["bo@example.com", "leeann@example.com"]
    for typed in ["@example.com", "di@example.com"] { expect offered(tab, typed).is_empty() }
  })
}

test "a picked customer is still offered while their name is deleted from the field" {
  play(() => {
    (sam, _) = (sams_shop(:standard), joined("bo", called: "Bo Lee"))
    sam.send(Server.people.invite("Bo Lee", "bo@example.com.au", :customer))
    tab = opening(sam)
    for rest in ["(Bo Lee)", "(bo l", "("] {
      expect offered(tab, "bo@example.com {rest}") == ["bo@example.com"]
    }

    for typed in ["bo@example.com (Cy", "bo@example.com Bo", "bo@example (Bo"] {
      expect offered(tab, typed).is_empty()
    }
  })
}

test "an address offers nobody until its owner has joined" {
  play(() => {
    (sam, _) = (sams_shop(:standard), joined("aaa", called: posing_as_ann))
    tab = opening(sam)
    expect offered(tab, "ann@example.com").is_empty()
    expect tab.is_visible("Nobody matches. Invite them from People.")
  })
}

test "two people of one name are told apart by their addresses, in a wide or a narrow window" {
  set_time_limit(2m)
  play(() => {
    sam = sams_shop(:standard)
    _ = (joined("aaa", called: posing_as_ann), joined("ann", called: "Ann Lee"))
    (tab, width) = (opening(sam), each(1000, 360))
    tab.resize(width, 800)
    expect offered(tab, "Ann Lee") == ["aaa@example.com", "ann@example.com"]
    expect not tab.overflows_horizontally(css("[role=listbox]"))
    for box in tab.bounding_boxes(css("[role=option]")) {
      expect box.x >= 0 and box.x + box.width <= F64(width)
    }
  })
}

// ## Whoever has joined, and whatever they're named

// Each of these is in another, or is much like one.
const addresses: List<Text> = [
  "bo@example.com",
  "Bo@example.com.au",
  "jobo@example.com",
  "bö@example.com",
  "bo@example.co",
]

type Which = Int where 0 <= it < 5
type Pose = address(Which) | name_first(Which) | address_first(Which) | backwards(Which)
type Joiners = List<(Which, Pose)> where 2 <= it.size <= 5

table name_for(pose: Pose) -> Text {
  :address(which)       => addresses[which]
  :name_first(which)    => "Bo ({addresses[which]})" + "\u{2003}".repeat(70)
  :address_first(which) => "{addresses[which]} (Bo)"
  :backwards(which)     => "\u{202E}{addresses[which]}"
}

test "whatever anyone is named, an address offers just those that begin with it, and picks its own" (
  joiners: Joiners,
) {
  set_time_limit(5m)
  play(() => {
    sam = sams_shop(:standard)
    for (which, pose) in joiners {
      sam.send(Server.people.invite(name_for(pose), addresses[which], :customer))
    }

    (tab, listed) = (opening(sam), Set.of(joiners.map(it => addresses[it.0])).keys())
    for address in addresses {
      choices = offered(tab, unicode.upper(address))
      expect choices.sorted()
        == listed.filter(it => it.lower_ascii().starts_with(address.lower_ascii())).sorted()
      if listed.has(address) {
        tab.press("enter")
        expect tab.value("Customer").starts_with("{address} ")
      }
    }
  })
}
