// Each of these returns the chart with one edit made, or tells the butcher why it can't be. They
// never panic, so none of them gets as far as a chart that breaks its conditions.
import calls
import ../share/chart { Chart, Cut, Section, ground_id, total_share }
import ../share/measures { Percent, whole }
import ../share/spelling

// Adds the section, or replaces the one that has its id.
pub fn with_section(old_chart: Chart, section: Section) -> Chart {
  claim never panics
  claim if succeeds {
    result.sections.has(section) and result.cuts == old_chart.cuts and result.fees == old_chart.fees
  }

  others = old_chart.sections.filter(other => other.id != section.id)
  if others.any(other => spelling.is_same(other.name, section.name)) {
    fail calls.invalid("Another section has that name.", field: "name")
  }

  sections = put(old_chart.sections, section, other => other.id == section.id)
  if total_share(sections) > whole {
    left = Percent.units(whole - total_share(others))
    fail calls.invalid("The other sections leave only {left}% of the side.", field: "share")
  }

  if old_chart.cuts.first_where(cut => not cut.fits(sections)) is some(cut) {
    fail calls.invalid(
      "That's too little for {cut.name}, at {cut.share}%. Lower that cut's share first.",
      field: "share",
    )
  }

  Chart(sections, copy old_chart.cuts, old_chart.fees)
}

pub fn without_section(old_chart: Chart, section: Section) -> Chart {
  claim never panics
  claim if succeeds { result.fees == old_chart.fees }
  claim if succeeds {
    every cut in old_chart.cuts { not cut.section_ids.has(section.id) }
  }

  sections = old_chart.sections.filter(other => other.id != section.id)
  if old_chart.cuts.first_where(cut => cut.takes(section) or not cut.fits(sections)) is some(cut) {
    fail calls.invalid("{section.name} is used by {cut.name}. Change or remove that cut first.")
  }

  Chart(sections, copy old_chart.cuts, old_chart.fees)
}

// Adds the cut, or replaces the one that has its id.
pub fn with_cut(old_chart: Chart, cut: Cut) -> Chart {
  require cut.id != ground_id  // The server makes the ids, so only a bug could break this.
  claim never panics
  claim if succeeds {
    result.cuts.has(cut) and result.sections == old_chart.sections and result.fees == old_chart.fees
  }

  Chart { sections, cuts, fees } = old_chart
  if cuts.any(other => other.id != cut.id and spelling.is_same(other.name, cut.name)) {
    fail calls.invalid("Another cut has that name.", field: "name")
  }

  if cut.section_ids.is_empty() {
    fail calls.invalid("Tick each section that this cut uses.", field: "section_ids")
  }

  if not cut.is_from(sections) {
    fail calls.invalid("One of those sections has been removed from the chart.")
  }

  if not cut.fits(sections) {
    room = Percent.units(cut.room_in(sections))
    fail calls.invalid("Its sections come to only {room}% of the side.", field: "share")
  }

  Chart(sections, put(cuts, cut, other => other.id == cut.id), fees)
}

pub fn without_cut(old_chart: Chart, cut: Cut) -> Chart {
  claim never panics
  claim result.fees == old_chart.fees

  cuts = old_chart.cuts.filter(other => other.id != cut.id)
  Chart(copy old_chart.sections, cuts, old_chart.fees)
}

// An edited item keeps its place, and a new one goes last.
fn put<T: Copy>(items: [T], item: T, is_replaced: fn(T) -> Bool) -> List<T> {
  var changed = List<T>()
  changed.extend(items)
  if items.find_where(is_replaced) is some(at) { changed[at] = item } else { changed.push(item) }
  changed
}
