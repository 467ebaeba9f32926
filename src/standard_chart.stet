// A chart for a new shop to start from. Its shares are typical of a finished steer, and a butcher
// is expected to correct them from their own yields.
import ../share/chart { Chart, Cut, Description, Fees, Primal, Section, Style }
import ../share/measures { Name, Portion, Share }

pub const standard_chart = Chart(sections, cuts, Fees {})

const sections: List<Section> = [
  section("chuck-roll", "Chuck roll", :chuck, 11),
  section("arm", "Arm", :chuck, 7),
  section("top-blade", "Top blade", :chuck, 2),
  section("rib-eye", "Rib eye", :rib, 6),
  section("rib-bones", "Rib bones", :rib, 1.8),
  section("strip-loin", "Strip loin", :short_loin, 5.5),
  section("tenderloin", "Tenderloin", :short_loin, 2.2),
  section("top-sirloin", "Top sirloin", :sirloin, 5),
  section("bottom-sirloin", "Bottom sirloin", :sirloin, 1.8),
  section("top-round", "Top round", :round, 7),
  section("eye", "Eye of round", :round, 2.2),
  section("bottom-round", "Bottom round", :round, 5),
  section("knuckle", "Knuckle", :round, 4.5),
  section("point", "Brisket point", :brisket, 1.9),
  section("flat", "Brisket flat", :brisket, 2.8),
  section("skirt", "Skirt", :plate, 1.2),
  section("short-plate", "Short plate", :plate, 3.5),
  section("flank", "Flank", :flank, 1.1),
  section("shanks", "Shanks", :shank, 4),
]

const cuts: List<Cut> = [
  cut("Chuck roasts", ["chuck-roll"], 9.5, :roasts, 3, "The classic pot roast."),
  cut("Chuck steaks", ["chuck-roll"], 8.5, :steaks, 1.3, "Rich and beefy. Marinate or braise."),
  cut("Arm roasts", ["arm"], 6, :roasts, 3, "Lean, and made for a slow cooker."),
  cut("Stew meat", ["arm"], 5, :packs, 1, "Trimmed and cubed."),
  cut("Flat iron steaks", ["top-blade"], 1.3, :steaks, 0.5, "Tender, and quick on the grill."),
  cut("Prime rib roasts", ["rib-eye", "rib-bones"], 7, :roasts, 6, "On the bone, for a holiday."),
  cut("Bone-in rib steaks", ["rib-eye", "rib-bones"], 6.6, :steaks, 1.3, "The cowboy steak."),
  cut("Ribeye steaks", ["rib-eye"], 4.8, :steaks, 0.8, "Boneless, and the most marbled."),
  cut("Back ribs", ["rib-bones"], 1.6, :packs, 2, "For the smoker."),
  cut("T-bone steaks", ["strip-loin", "tenderloin"], 7.2, :steaks, 1.1, "Two steaks on one bone."),
  cut("Strip steaks", ["strip-loin"], 4, :steaks, 0.7, "The New York strip."),
  cut("Filet mignon", ["tenderloin"], 1.6, :steaks, 0.3, "The tenderloin, in small steaks."),
  cut("Whole tenderloin", ["tenderloin"], 1.8, :one_piece, none, "For a Wellington."),
  cut("Sirloin steaks", ["top-sirloin"], 4.2, :steaks, 0.9, "A good weeknight steak."),
  cut("Kabob cubes", ["top-sirloin"], 3.6, :packs, 1, "Ready for skewers."),
  cut("Tri-tip", ["bottom-sirloin"], 1.1, :one_piece, none, "Grill it whole, and slice it thin."),
  cut("Round steaks", ["top-round", "eye"], 8, :steaks, 2, "Full slices, for Swiss steak."),
  cut("London broil", ["top-round"], 5.5, :roasts, 2, "Marinate, sear and slice."),
  cut("Eye of round roasts", ["eye"], 1.9, :roasts, 2.5, "For roast beef sandwiches."),
  cut("Rump roasts", ["bottom-round"], 4.3, :roasts, 3, "Roast it low and slow."),
  cut("Cube steaks", ["bottom-round"], 3.8, :packs, 1, "Tenderized, for chicken-fried steak."),
  cut("Sirloin tip roasts", ["knuckle"], 3.8, :roasts, 3, "A lean oven roast."),
  cut("Stir-fry strips", ["knuckle"], 3.2, :packs, 1, "Sliced thin, across the grain."),
  cut("Whole brisket", ["point", "flat"], 4.4, :one_piece, none, "Point and flat, for barbecue."),
  cut("Brisket point", ["point"], 1.5, :one_piece, none, "The fatty end, for burnt ends."),
  cut("Brisket flat", ["flat"], 2.4, :one_piece, none, "The lean end, to braise or corn."),
  cut("Skirt steak", ["skirt"], 1, :packs, 1.5, "For fajitas."),
  cut("Short ribs", ["short-plate"], 2.8, :packs, 2, "Meaty, and best braised."),
  cut("Flank steak", ["flank"], 0.8, :one_piece, none, "One long, flat steak."),
  cut("Osso buco", ["shanks"], 3.4, :packs, 2, "Cross-cut, with the marrow."),
]

fn section(id: Text, name: Name, primal: Primal, share: Share) -> Section {
  Section { id, name, primal, share }
}

fn cut(
  name: Name,
  section_ids: List<Text>,
  share: Share,
  style: Style,
  portion: Portion?,
  description: Description,
) -> Cut {
  Cut {
    id: name.lower_ascii().replace(" ", "-"),
    name,
    description,
    section_ids,
    share,
    style,
    portion,
  }
}
