import server/scenarios { anonymous }
import ./account { joined, signed_in }
import ./helpers/chart_work { cut_named, enter_small_chart }
import ./main { play }

with scenarios

test "a customer can read the chart, but can't change it" {
  play(() => {
    enter_small_chart(signed_in("admin"))
    ann = joined("ann")
    (cut, section) = (cut_named(ann, "Filet"), ann.send(Server.charts.current()).sections[0])
    for call in [
      Server.charts.load_standard(),
      Server.charts.add_cut(CutDetails(cut)),
      Server.charts.remove_cut(cut.id, Seen.of(CutDetails(cut))),
      Server.charts.add_section(SectionDetails(section)),
      Server.charts.remove_section(section.id, Seen.of(SectionDetails(section))),
    ] {
      expect ann.send(call) fails e and e.kind is :forbidden
    }

    expect anonymous().send(Server.charts.current()) fails e and e.kind is :signed_out
  })
}

test "a butcher's old screen can't overwrite or remove a cut that has changed" {
  play(() => {
    butcher = signed_in("admin")
    enter_small_chart(butcher)
    filet = cut_named(butcher, "Filet")
    seen = CutDetails(filet)
    leaner = Server.charts.change_cut(filet.id, Edit.of(seen, CutDetails { ..seen, share: 1.2 }))
    fatter = Server.charts.change_cut(filet.id, Edit.of(seen, CutDetails { ..seen, share: 1.8 }))
    _ = butcher.send(leaner)
    expect butcher.send(fatter) fails e and e.code == "changed_elsewhere"
    expect butcher.send(Server.charts.remove_cut(filet.id, Seen.of(seen))) fails e
      and e.code == "changed_elsewhere"
    expect cut_named(butcher, "Filet").share == 1.2
  })
}

test "the standard chart never replaces a butcher's own" {
  play(() => {
    butcher = signed_in("admin")
    enter_small_chart(butcher)
    expect butcher.send(Server.charts.load_standard()) fails e and e.message.contains("already")
    expect butcher.send(Server.charts.current()).cuts.size == 4
  })
}
