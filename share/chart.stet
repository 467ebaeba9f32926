// The butcher's chart: the sections of a side of beef, and the cuts that can be taken from them.
import bytes { Bytes }
import json { Json }
import ./measures { Name, Portion, Share, whole }
import ./money { Price }
import ./spelling

// The parts of the animal, from the shoulder to the tail and then along the belly. Each section is
// in one, which is where it's listed and drawn.
pub table Primal | title: Str {
  chuck          | "Chuck"
  rib            | "Rib"
  short_loin     | "Short loin"
  sirloin        | "Sirloin"
  round          | "Round"
  brisket        | "Brisket"
  plate          | "Plate"
  flank          | "Flank"
  shank          | "Shank"
}

// A piece of meat that can go to only one cut. Its share is of the side's usable weight.
pub data Section { key id: Text, name: Name, primal: Primal, share: Share }

// How a cut is portioned, which decides what a customer is asked about packing it.
pub table Style | title: Str {
  steaks        | "Steaks"
  roasts        | "Roasts"
  packs         | "Packs"
  one_piece     | "One piece"
}

pub type Description = Text where it.char_count() <= 200, "Keep this to 200 characters."

pub data Cut {
  key id: Text,
  name: Name,
  description: Description,
  section_ids: List<Text>,
  share: Share,  // of the side's usable weight
  style: Style,
  portion: Portion?,  // one steak that's an inch thick, or the usual roast or pack
  extra: Price = 0,   // for each pound of this cut, as for tenderizing
} where (portion is none) == (style is :one_piece)

// An order's last line is the ground beef.
pub const ground_id = "ground"
pub const ground_name = "Ground beef"

// The cutting fee is for each hanging pound, and the slaughter fee for the whole side.
pub data Fees { cutting: Price = 0, slaughter: Price = 0 }

// The conditions after `where` are why no choice of cuts can weigh more than the side.
pub type Chart {
  pub readonly sections: List<Section> = [],
  pub readonly cuts: List<Cut> = [],
  pub readonly fees: Fees = Fees {},
} where total_share(sections) <= whole, cuts.all(cut => cut.fits(sections))
  claim ids_are_sound(@sections, @cuts)

// All of a chart is meant for customers to read.
pub Chart is Json
pub Chart is Bytes<bytes.InStore>  // This is `store.Row`, by a name that the page can import.

pub fn Chart.new(take sections: List<Section>, take cuts: List<Cut>, fees: Fees) -> Chart {
  require total_share(sections) <= whole and cuts.all(cut => cut.fits(sections))
  require ids_are_sound(sections, cuts)

  Chart { sections, cuts, fees }
}

pub fn Chart.with_fees(self, fees: Fees) -> Chart { Chart { ..copy self, fees } }

pub const empty_chart = Chart {}

// An id means exactly one thing, whether it's in a cut, a choice, an estimate or a real weight.
fn ids_are_sound(sections: [Section], cuts: [Cut]) -> Bool {
  (every i in 0..sections.size {
    every j in 0..i { sections[i].id != sections[j].id }
  })
    and (every i in 0..cuts.size {
      every j in 0..i { cuts[i].id != cuts[j].id }
    })
    and cuts.all(cut => cut.id != ground_id and cut.is_from(sections))
}

// In tenths of a percent.
pub fn total_share(sections: [Section]) -> Int { sections.sum(section => section.share.units) }

pub fn Cut.takes(self, section: Section) -> Bool { @section_ids.has(section.id) }

// The most that this cut could yield, which is all of its sections, in tenths of a percent.
pub fn Cut.room_in(self, sections: [Section]) -> Int {
  sections.sum(section => if @takes(section) { section.share.units } else { 0 })
}

pub fn Cut.fits(self, sections: [Section]) -> Bool { @share.units <= @room_in(sections) }

// Whether it uses at least one section, and only these.
pub fn Cut.is_from(self, sections: [Section]) -> Bool {
  not @section_ids.is_empty() and @section_ids.all(id => sections.any(section => section.id == id))
}

pub fn Chart.has_cut_named(self, name: Str) -> Bool {
  claim result == any cut in @cuts { spelling.key_of(cut.name) == spelling.key_of(name) }

  @cuts.any(cut => spelling.is_same(cut.name, name))
}

pub fn Chart.sections_of(self, cut: Cut) -> List<Section> {
  @sections.filter(section => cut.takes(section))
}

pub fn Chart.compete(self, one: Cut, other: Cut) -> Bool {
  claim result == any section in @sections {
    one.section_ids.has(section.id) and other.section_ids.has(section.id)
  }

  claim if @cuts.has(one) or @cuts.has(other) { result == share_a_section(one, other) }

  @sections.any(section => one.takes(section) and other.takes(section))
}

// What competing means, for claims. The code doesn't use this, so the two can't share a mistake.
pub spec fn share_a_section(one: Cut, other: Cut) -> Bool {
  any id in one.section_ids { other.section_ids.has(id) }
}

// The cuts that choosing this one rules out.
pub fn Chart.rivals_of(self, cut: Cut) -> List<Cut> {
  claim every other: Cut {
    result.has(other) == (@cuts.has(other) and other.id != cut.id and share_a_section(cut, other))
  }

  @cuts.filter(other => other.id != cut.id and @compete(cut, other))
}

// A cut is listed under the first of its sections, which puts most rivals next to each other.
pub fn Chart.place_of(self, cut: Cut) -> (Int, Int) {
  at = @sections.find_where(section => cut.takes(section)) else return (0, 0)
  (Int(@sections[at].primal), at)
}

pub fn Chart.cuts_in(self, primal: Primal) -> List<Cut> {
  @cuts.filter(cut => @place_of(cut).0 == Int(primal)).sorted_by(cut => @place_of(cut))
}
