// What a butcher fills in for a section or a cut, which is all of it but the id.
import calls
import ./chart { Cut, Description, Primal, Section, Style }
import ./measures { Name, Portion, Share }
import ./money { Price }

pub data SectionDetails { name: Name, primal: Primal, share: Share }

pub fn SectionDetails.new(section: Section) -> SectionDetails {
  SectionDetails { name: section.name, primal: section.primal, share: section.share }
}

pub fn SectionDetails.with_id(self, id: Str) -> Section {
  Section { id, name: @name, primal: @primal, share: @share }
}

pub data CutDetails {
  name: Name,
  description: Description = "",
  section_ids: List<Text> = [],
  share: Share,
  style: Style = :steaks,
  portion: Portion?,
  extra: Price = 0,
}

pub fn CutDetails.new(cut: Cut) -> CutDetails {
  Cut { name, description, section_ids, share, style, portion, extra, .. } = cut
  CutDetails { name, description, section_ids, share, style, portion, extra }
}

pub fn CutDetails.with_id(self, id: Str) -> Cut {
  CutDetails { name, description, section_ids, share, style, portion, extra } = self
  if (portion is none) != (style is :one_piece) {
    fail calls.invalid("A cut has a usual weight unless it's one piece.", field: "portion")
  }

  Cut { id, name, description, section_ids, share, style, portion, extra }
}
