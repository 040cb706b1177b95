// The page as it stands at one moment, and what can be seen of a banner in it.
import ./exposure { Effect, Obstacle }
import ./page { Id, Page, Placement, viewport }
import ./rect { Rect }
import ./showing { Sight }
import ./stacking { Stacking }

// An element that hides pixels, and how. Those that the viewport clips are off screen.
pub data Culprit { element: Id, effect: Effect }

pub data Loss { culprit: Culprit, pixels: Int }

pub type View { pub readonly sight: Sight, pub readonly losses: List<Loss> }
  // Visible and hidden pixels always add up to the banner's area.
  claim @sight.visible + @losses.sum(loss => loss.pixels) == @sight.area
  claim @sight.visible >= 0 and every loss in @losses { loss.pixels > 0 }

data Suspect { element: Id, obstacle: Obstacle }

pub type Frame {
  stacking: read Stacking,
  pub readonly placements: List<Placement>,
  covers: List<Suspect>,  // what's on screen of each opaque element, topmost first
}

pub fn Frame.new(page: Page, stacking: Stacking) -> Frame {
  placements = page.place()

  var unclipped: List<Rect?> = [placements[viewport].rect]
  for placement in placements[1..] {
    unclipped.push(
      if unclipped[placement.clipper] is some(window) {
        placement.rect.overlap(window)
      } else {
        none
      }
    )
  }

  var covers = List<Suspect>()
  for element in stacking.topmost_first {
    if unclipped[element] is some(rect) and not page.elements[element].is_transparent {
      covers.push(Suspect { element, obstacle: Obstacle { effect: :cover, rect } })
    }
  }

  Frame { stacking, placements, covers }
}

pub fn Frame.view(self, banner: Id) -> View {
  claim result.sight.area == @placements[banner].rect.exact_area()

  rect = @placements[banner].rect
  suspects = @suspects(banner)
  measured = exposure.measure(rect, suspects.map(suspect => suspect.obstacle))

  var losses = List<Loss>()
  for at, pixels in measured.hidden {
    if pixels == 0 { continue }
    culprit = Culprit { element: suspects[at].element, effect: suspects[at].obstacle.effect }
    losses.push(Loss { culprit, pixels })
  }

  View { sight: Sight { visible: measured.visible, area: rect.area() }, losses }
}

// Lists what may hide the banner, in the order of blame: its clips from the outermost in, and then
// its covers from the top down. So a pop-up isn't charged for a pixel that was cut off anyway.
fn Frame.suspects(self, banner: Id) -> List<Suspect> {
  var suspects = List<Suspect>(), element = banner
  while element != viewport {
    element = @placements[element].clipper
    obstacle = Obstacle { effect: :clip, rect: @placements[element].rect }
    suspects.push(Suspect { element, obstacle })
  }

  suspects.reverse()

  rect = @placements[banner].rect
  for cover in @covers {
    if not @stacking.is_over(cover.element, banner) { break }
    if rect.overlap(cover.obstacle.rect) is not none { suspects.push(cover) }
  }

  suspects
}
