// A drawing of the animal, with each section as a band of its primal.
import ../../share/chart { Primal, Section, total_share }

// `kept` and `lit` hold sections' ids. Those that are kept go to a cut, and those that are lit are
// being pointed at.
pub view Steer(sections: [Section], kept: [Text] = [], lit: [Text] = []) {
  <svg class="steer" viewBox="0 0 640 372" role="img" aria-label="The sections of a side of beef">
    <clipPath id="steer-body"><path d={body}/></clipPath>
    <path class="far" d={far_legs}/>
    <path class="far" d={tail}/>
    <path class="hide" d={body}/>
    <g clip-path="url(#steer-body)">
      for i, band in bands(sections) key i {
        <rect
          x={band.area.left}
          y={band.area.top}
          width={band.area.width}
          height={band.area.height}
          class.kept={kept.has(band.section.id)}
          class.lit={lit.has(band.section.id)}
          aria-label={band.section.name}
        >
          <title>{band.section.name}</title>
        </rect>
      }
    </g>
    <path class="outline" d={body}/>
    <path class="far" d={horn}/>
    <path class="head" d={head}/>
    <path class="head" d={ear}/>
    <circle cx="63" cy="92" r="3.5"/>
    for primal in Primal.all {
      (x, y) = label_place(primal)
      <text x={x} y={y}>{primal.title}</text>
    }
  </svg>
}

data Area { left: Int, top: Int, width: Int, height: Int }
data Band { section: Section, area: Area }

// A primal's height is divided among its sections, in proportion to their shares.
fn bands(sections: [Section]) -> List<Band> {
  var found = List<Band>()
  for primal in Primal.all {
    inside = sections.filter(section => section.primal == primal)
    for area in areas(primal) {
      for at, section in inside {
        top = area.height * total_share(inside[..at]) / total_share(inside)
        bottom = area.height * total_share(inside[..at + 1]) / total_share(inside)
        found.push(Band {
          section,
          area: Area { ..area, top: area.top + top, height: bottom - top },
        })
      }
    }
  }

  found
}

// These are rectangles, which the body's outline trims.
table areas(primal: Primal) -> List<Area> {
  :chuck      => [rectangle(90, 40, 258, 170)]
  :rib        => [rectangle(258, 44, 344, 170)]
  :short_loin => [rectangle(344, 48, 428, 170)]
  :sirloin    => [rectangle(428, 42, 498, 170)]
  :round      => [rectangle(498, 42, 610, 232)]
  :brisket    => [rectangle(90, 170, 258, 250)]
  :plate      => [rectangle(258, 170, 388, 264)]
  :flank      => [rectangle(388, 170, 498, 264)]
  :shank      => [rectangle(170, 250, 258, 304), rectangle(498, 232, 610, 292)]
}

fn rectangle(left: Int, top: Int, right: Int, bottom: Int) -> Area {
  Area { left, top, width: right - left, height: bottom - top }
}

table label_place(primal: Primal) -> (Int, Int) {
  :chuck      => (190, 28)
  :rib        => (298, 34)
  :short_loin => (382, 38)
  :sirloin    => (466, 32)
  :round      => (548, 30)
  :brisket    => (108, 228)
  :plate      => (338, 286)
  :flank      => (440, 280)
  :shank      => (176, 296)
}

const body = """
  M108 62C140 52 170 42 205 42C250 44 290 54 340 55C400 56 450 48 500 45C540 43 575 48 590 70
  C604 92 606 135 598 170C593 195 580 215 580 240C580 256 592 268 591 282L586 340L590 362H558
  L563 340L560 295C552 275 530 262 512 244C505 238 498 236 490 238C440 256 380 264 320 260
  C295 258 275 256 258 254C256 275 250 290 248 300L245 340L248 362H215L221 340L218 300
  C212 285 204 268 202 252C175 252 155 240 148 218C140 192 125 170 100 152Z
  """

const head = """
  M112 61C98 54 80 54 68 62C56 72 50 88 42 104C35 118 22 130 18 142C15 154 24 165 38 165
  C52 165 62 160 76 158C86 157 95 156 103 154C119 130 123 90 112 61Z
  """

const ear = "M92 76C102 62 122 60 136 66C130 82 110 90 92 76Z"
const horn = "M72 62C62 54 56 42 60 26C68 40 78 48 92 57Z"
const tail = "M578 56C616 64 618 130 616 208C626 228 624 254 613 268C603 252 602 228 609 208C610 140 606 84 584 68Z"

const far_legs = """
  M250 240H296C292 266 286 284 286 300L286 338L290 358H260L265 338L261 300Z
  M492 226H560L548 284L532 338L534 358H504L512 338L521 288C512 268 498 252 492 226Z
  """
