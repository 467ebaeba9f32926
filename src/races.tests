// Scenes in which several people act on one order at the same time.
import calls { Edit, Seen }
import concurrency_check { Timing }
import tasks
import server/scenarios { TestClient, wait }
import ../share/money { Dollars, Price }
import ../share/payments { Payment }
import ../share/price_rises { Rise }
import ../share/side { Side }
import ../share/status { Status }
import ./account { signed_in }
import ./helpers/chart_work { cut_named, stop_offering }
import ./helpers/letters { after_the_mail, letters_since }
import ./helpers/racing { Lead, race_two }
import ./helpers/scene { Scene }
import ./main { play }
import ./order { side_tagged }
import ./orders { LastTime }
import ./shop

with scenarios

test "when rival cuts are chosen at the same moment, only one of them is saved" (lead: Lead) {
  set_time_limit(2m)
  play(() => {
    scene = Scene()
    racing = [(copy scene.ann, scene.choosing("T-bone")), (copy scene.sam, scene.choosing("Filet"))]
    replies = race_two(racing, lead)
    expect replies.count(reply => reply.status() == 200) == 1
    expect scene.chosen() == [if replies[0].status() == 200 { "T-bone" } else { "Filet" }]
  })
}

test "when a change races a lock, exactly one of them is saved" (lead: Lead) {
  set_time_limit(2m)
  play(() => {
    scene = Scene()
    racing = [
      (copy scene.ann, scene.choosing("T-bone")),
      (copy scene.sam, Server.shop.lock(scene.id, scene.seen())),
    ]

    replies = race_two(racing, lead)
    (is_changed, is_locked) = (replies[0].status() == 200, replies[1].status() == 200)
    expect is_changed != is_locked
    expect (scene.saved().status is :locked) == is_locked and scene.chosen().is_empty() == is_locked
  })
}

// ## Three people against a plain model

type Move =
  | choose_t_bone
  | choose_filet
  | swap_to_filet
  | remove_filet
  | add_last_time  // which had T-bones
  | send
  | lock
  | unlock
  | pay
  | refund
  | raise_price

type Moves = List<Move> where 1 <= it.size <= 4

// Each person looks at the order, and then makes a move on what they saw.
type Request = look | act(Move, seen: Model)
type Answer = saw(Model) | saved | refused

data Model {
  cuts: List<Text> = [],
  status: Status = :choosing,
  revision: Int = 1,
  paid: Dollars = 0,
  price: Price = 0,
}

fn Model.answer(edit self, request: Request) -> Answer {
  :act(move, seen) = request else return :saw(self)
  is_open = @status is not :locked
  is_allowed = match move {
    :choose_t_bone => is_open and @cuts != ["Filet"]
    :choose_filet => is_open and @cuts != ["T-bone"]
    :swap_to_filet | :remove_filet | :add_last_time => is_open
    :send | :lock => is_open and seen.revision == @revision
    :unlock => not is_open and seen.revision == @revision
    :pay => true
    :refund => @paid >= 150
    :raise_price => is_open and seen.price == @price
  }

  if not is_allowed { return :refused }
  cuts: List<Text> = match move {
    :choose_t_bone => ["T-bone"]
    :choose_filet | :swap_to_filet => ["Filet"]
    :remove_filet => @cuts.filter(name => name != "Filet")
    :add_last_time if @cuts.is_empty() => ["T-bone"]
    else => copy @cuts
  }

  if move is :raise_price { @price += 1 }
  if move is :pay | :refund {
    @paid += if move is :pay { 200 } else { -150 }
    @revision += 1
  } else if cuts != @cuts or move is :send | :lock | :unlock | :raise_price {
    @cuts = cuts
    @status = match move {
      :send => :sent
      :lock => :locked
      else => :choosing
    }

    @revision += 1
  }

  :saved
}

data Ids { order: Text, t_bone: Text, filet: Text, last_time: LastTime }

fn ask(client: TestClient, ids: Ids, request: Request) -> Answer {
  id = ids.order
  :act(move, saw) = request else {
    shown = client.send(Server.orders.one(id)) catch _ { return :refused }
    cuts = shown.sheet.choices.map(choice => Text(choice.cut.name))
    (paid, price) = (shown.payments.sum(line => line.payment.net()), shown.side.beef_price)
    return :saw(Model { cuts, status: shown.status, revision: shown.revision, paid, price })
  }

  seen = Seen.of(saw.revision)
  reply = match move {
    :choose_t_bone => client.post_call(Server.orders.change(id, :choose(ids.t_bone, [])))
    :choose_filet => client.post_call(Server.orders.change(id, :choose(ids.filet, [])))
    :swap_to_filet => client.post_call(Server.orders.change(id, :choose(ids.filet, [ids.t_bone])))
    :remove_filet => client.post_call(Server.orders.change(id, :remove(ids.filet)))
    :add_last_time => client.post_call(Server.orders.add_last_time(id, Seen.of(ids.last_time)))
    :send => client.post_call(Server.orders.send(id, seen, Edit.of("", "")))
    :lock => client.post_call(Server.shop.lock(id, seen))
    :unlock => client.post_call(Server.shop.unlock(id, seen))
    :pay => client.post_call(Server.shop.record_payment(id, Payment { amount: 200 }))
    :refund =>
      client.post_call(Server.shop.record_payment(id, Payment { kind: :refund, amount: 150 }))
    :raise_price => {
      (from, to) = (saw.price, saw.price + 1)
      side = Side { ..side_tagged("41"), beef_price: from }
      warning = Seen.of(some(Rise { charge: :beef, from, to }))
      client.post_call(Server.shop.correct_side(id, warning, Edit.of(side, Side {
        ..side,
        beef_price: to,
      })))
    }
  }

  expect reply.status() < 500
  if reply.status() == 200 { :saved } else { :refused }
}

test "whatever three people do at once, it's as if they had taken turns" (
  anns: Moves,
  sams: Moves,
  admins: Moves,
) {
  set_time_limit(2m)
  play(() => {
    scene = Scene()
    Scene { sam, ann, id } = scene
    scene.another("ann", "40", "2026-03-12", ["T-bone"]).make_ready()
    last_time = ann.send(Server.orders.last_time(id)) else panic("that order is ready")
    (t_bone, filet) = (cut_named(sam, "T-bone").id, cut_named(sam, "Filet").id)
    ids = Ids { order: id, t_bone, filet, last_time }
    people: List<(TestClient, List<Move>)> = [
      (
        ann,
        anns.map(move => if move is :lock | :unlock | :pay | :refund | :raise_price {
          Move.send
        } else {
          move
        }),
      ),
      (sam, sams),
      (signed_in("admin"), admins),
    ]

    pace = Timing { gaps: [0s, 0s, 1ms, 4ms] }
    made = concurrency_check.merge(tasks.map_index(3, i => people[i].1.flat_map(move => {
      look = concurrency_check.call(Request.look, pace, request => ask(people[i].0, ids, request))
      some(:saw(shown)) = look.result else panic("they may all see this order")
      act = concurrency_check.call(
        Request.act(move, shown),
        pace,
        request => ask(people[i].0, ids, request),
      )
      [copy look, act]
    })))

    wait(1s)
    last = concurrency_check.call(Request.look, pace, request => ask(people[0].0, ids, request))
    all = made + [last]
    expect all.all(call => call.result is not none)
    expect concurrency_check.find_violation(
      Model {},
      all,
      (model, call) => call.result == model.answer(call.request),
    ) is none
  })
}

test "when two butchers update or cancel an order at once, its customer gets one letter" (
  lead: Lead,
) {
  set_time_limit(2m)
  play(() => {
    scene = Scene()
    scene.ann.send(scene.choosing("Filet"))
    stop_offering(scene.sam, "Filet")
    (admin, since) = (signed_in("admin"), after_the_mail())
    updating = Server.shop.update_chart(scene.id, scene.warning())
    other = if each(true, false) {
      copy updating
    } else {
      Server.shop.cancel(scene.id, scene.seen())
    }

    replies = race_two([(copy scene.sam, updating), (admin, other)], lead)
    expect replies.count(reply => reply.status() == 200) == 1 and letters_since(since) == 1
  })
}
