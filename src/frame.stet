// The page as it stands at one moment, and what can be seen of a banner in it.
import ./exposure { Effect, Obstacle }
import ./page { Id, Page, Placement, viewport }
import ./pixels { goes_with, hides, holds, is_blamed_before, is_clipped_by, is_drawn_at }
import ./ranking { Ranking }
import ./rect { Rect }
import ./showing { Sight }
import ./stacking { is_painted_after, lies_over }
import ./suspects { Lineup }

part proofs/blame

// An element that hides pixels, and how. Those that the viewport clips are off screen.
pub data Culprit { element: Id, effect: Effect }

pub data Loss { culprit: Culprit, pixels: Int }

pub type View { pub readonly sight: Sight, pub readonly losses: List<Loss> }
  // Visible and hidden pixels always add up to the banner's area.
  claim @sight.visible + @losses.sum(loss => loss.pixels) == @sight.area
  claim @sight.visible >= 0 and every loss in @losses { loss.pixels > 0 }
  claim every i in 0..@losses.size, j in i + 1..@losses.size {
    @losses[i].culprit != @losses[j].culprit
  }

pub spec fn lost_to(losses: [Loss], culprit: Culprit) -> Int {
  losses.sum(loss => if loss.culprit == culprit { loss.pixels } else { 0 })
}

// Whether these are the counts that looking at each of the banner's pixels would give.
pub spec fn View.is_of(self, page: Page, banner: Int) -> Bool {
  @sight.area == pixels.all_pixels(page, banner)
    and @sight.visible == pixels.visible_pixels(page, banner)
    and every culprit: Culprit {
      lost_to(@losses, culprit) == pixels.blamed_pixels(page, banner, culprit)
    }
}

// What a culprit owes of the first `count` losses, if each has the payer at its position.
pub spec fn passed_to(losses: [Loss], payers: [Culprit], count: Int, culprit: Culprit) -> Int {
  range_list(0, count).sum(at => if payers.get(at) == culprit and losses.get(at) is some(loss) {
    loss.pixels
  } else {
    0
  })
}

// Charges each loss to the payer at its position. Losses that get the same one are added up, and
// stand where the first of them did.
pub fn View.reassign(edit self, payers: [Culprit]) {
  require payers.size == @losses.size
  claim @sight == old @sight
  claim every culprit: Culprit {
    lost_to(@losses, culprit) == passed_to(old @losses, payers, payers.size, culprit)
  }

  var owed = Map<Culprit, Int>()
  for at, loss in @losses {
    invariant owed.values().sum() == @losses[..at].sum(done => done.pixels)
    invariant every _, pixels in owed { pixels > 0 }
    invariant every culprit: Culprit {
      owed.entry_list().sum(entry => if entry.key == culprit { entry.value } else { 0 })
        == passed_to(@losses, payers, at, culprit)
    }

    owed.get_or_insert(payers[at], 0) += loss.pixels
  }

  @losses = owed.map((culprit, pixels) => Loss { culprit, pixels })
}

// A clip or a cover that may hide a banner, and so may turn out to be a culprit.
data Candidate { element: Id, obstacle: Obstacle }

fn Candidate.culprit(self) -> Culprit { Culprit { element: @element, effect: @obstacle.effect } }

pub type Frame {
  pub readonly page: ProofOnly<Page>,
  ranking: read Ranking,
  pub readonly placements: List<Placement>,
  covers: List<Candidate>,  // what's on screen of each opaque element, topmost first
  layer_ends: List<Size>,   // for each cover, the position of the next one in another layer
}
  claim @ranking.fits(@page)
  claim @placements.size == @page.elements.size
  claim every id, placement in @placements { @page.is_placed(id, placement) }
  claim are_covers(@page, @covers)
  claim are_layer_ends(@ranking.layers, @covers, @layer_ends)

pub fn Frame.new(page: Page, ranking: Ranking) -> Frame {
  proved require ranking.fits(page)
  claim result.page == page

  placements = page.place()

  var unclipped: List<Rect?> = [placements[viewport].rect]
  for at, placement in placements[1..] {
    invariant unclipped.size == at + 1
    invariant every id, rect in unclipped { is_drawn_part(page, id, rect) }

    unclipped.push(
      if unclipped[placement.clipper] is some(window) {
        placement.rect.overlap(window)
      } else {
        none
      }
    )
  }

  proof ranking.lists_all_from_the_top(page)
  var covers = List<Candidate>()
  for at, element in ranking.topmost_first {
    invariant every cover in covers { is_cover(page, cover) }
    invariant every cover in covers, rest in ranking.topmost_first[at..] {
      is_before(page, cover.element, rest)
    }

    invariant every i in 0..covers.size, j in i + 1..covers.size {
      is_before(page, covers[i].element, covers[j].element)
    }

    invariant every done in ranking.topmost_first[..at] { is_listed_if_drawn(page, covers, done) }

    if unclipped[element] is some(rect) and not page.elements[element].is_transparent {
      covers.push(Candidate { element, obstacle: Obstacle { effect: :cover, rect } })
    }
  }

  layer_ends = find_layer_ends(ranking, covers)
  Frame { page: proof_only(page), ranking, placements, covers, layer_ends }
}

fn find_layer_ends(ranking: Ranking, covers: [Candidate]) -> List<Size> {
  claim are_layer_ends(ranking.layers, covers, result)

  var ends = List.filled(covers.size, Size(covers.size))
  for at in reverse 1..covers.size {
    invariant every done in max(at - 1, 0)..covers.size {
      is_run(ranking.layers, covers, done, ends[done])
    }

    is_same = ranking.layers[covers[at - 1].element] == ranking.layers[covers[at].element]
    ends[at - 1] = if is_same { ends[at] } else { at }
  }

  ends
}

// A banner, and all that may hide it.
pub type Sightline {
  pub readonly page: ProofOnly<Page>,
  pub readonly banner: Id,
  pub readonly rect: Rect,
  candidates: List<Candidate>,
}
  claim @page.is_placed(@banner, Placement { rect: @rect, clipper: @page.clipper_of(@banner) })
  claim are_candidates(@page, @banner, @candidates)

pub fn Frame.sightline(self, banner: Id) -> Sightline {
  claim result.page == @page and result.banner == banner and result.rect == @placements[banner].rect

  Sightline { page: @page, banner, rect: @placements[banner].rect, candidates: @candidates(banner) }
}

pub fn Sightline.view(self) -> View {
  claim result.sight.area == @rect.exact_area()
  claim result.is_of(@page, @banner)

  // Going without an element that's charged for nothing, and nor are its contents, gains nothing.
  claim every gone: Id {
    pixels.visible_without(@page, gone, @banner) == result.sight.visible
      or any loss in result.losses { goes_with(@page, gone, loss.culprit) }
  }

  obstacles = @candidates.map(candidate => candidate.obstacle)
  measured = exposure.measure(@rect, obstacles)
  proof clear_pixels_are_visible(@page, @banner, @rect, @candidates, obstacles)
  prove every at, candidate in @candidates {
    measured.hidden[at] == pixels.blamed_pixels(@page, @banner, candidate.culprit())
  } by {
    taken_pixels_are_blamed(@page, @banner, @rect, @candidates, obstacles, at)
  }

  losses = list_losses(@candidates, measured.hidden)
  prove every culprit: Culprit {
    lost_to(losses, culprit) == pixels.blamed_pixels(@page, @banner, culprit)
  } by {
    placement = Placement { rect: @rect, clipper: @page.clipper_of(@banner) }
    others_are_blameless(@page, @banner, placement, @candidates, culprit)
  }

  prove every gone: Id {
    pixels.visible_without(@page, gone, @banner) == measured.visible
      or any loss in losses { goes_with(@page, gone, loss.culprit) }
  } by {
    only_the_charged_matter(self, losses, gone)
  }

  View { sight: Sight { visible: measured.visible, area: @rect.area() }, losses }
}

// Counts the pixels that could be seen if a suspect and all inside it were transparent.
pub fn Sightline.visible_without(self, lineup: Lineup, suspect: Id) -> Int {
  proved require lineup.fits(@page) and lineup.suspects.has(suspect)
  claim result == pixels.visible_without(@page, suspect, @banner)

  var kept = List<Obstacle>()
  for at, candidate in @candidates {
    invariant every x: Int, y: Int {
      exposure.is_clear(kept, x, y) == every done in @candidates[..at] {
        goes_with(@page, suspect, done.culprit()) or not done.obstacle.hides(x, y)
      }
    }

    is_gone = candidate.obstacle.effect is :cover and lineup.around[candidate.element].has(suspect)
    if not is_gone { kept.push(candidate.obstacle) }
  }

  prove every y in @rect.top..@rect.bottom, x in @rect.left..@rect.right {
    exposure.is_clear(kept, x, y) == pixels.is_visible_without(@page, suspect, @banner, x, y)
  }

  exposure.measure(@rect, kept).visible
}

// Leaves out the candidates that hid nothing.
fn list_losses(candidates: [Candidate], hidden: [Int]) -> List<Loss> {
  proved require hidden.size == candidates.size and every count in hidden { count >= 0 }
  proved require every i in 0..candidates.size, j in i + 1..candidates.size {
    candidates[i].culprit() != candidates[j].culprit()
  }

  claim result.sum(loss => loss.pixels) == hidden.sum() and every loss in result { loss.pixels > 0 }
  claim every i in 0..result.size, j in i + 1..result.size {
    result[i].culprit != result[j].culprit
  }

  claim every at, candidate in candidates { lost_to(result, candidate.culprit()) == hidden[at] }
  claim every culprit: Culprit {
    lost_to(result, culprit) == 0 or any candidate in candidates { candidate.culprit() == culprit }
  }

  var losses = List<Loss>()
  for at, count in hidden {
    invariant every loss in losses, rest in candidates[at..] { loss.culprit != rest.culprit() }

    if count > 0 {
      losses.push(Loss { culprit: candidates[at].culprit(), pixels: count })
    }
  }

  losses
}

// Lists what may hide the banner, in the order of blame: its clips from the outermost in, and then
// its covers from the top down. So a pop-up isn't charged for a pixel that was cut off anyway.
fn Frame.candidates(self, banner: Id) -> List<Candidate> {
  require banner < @placements.size
  claim are_candidates(@page, banner, result)

  var candidates = @clips_around(banner)
  spec clips = candidates
  rect = @placements[banner].rect

  // First come the covers in higher branches, except those that the banner floats over.
  var at = 0
  for done, cover in @covers {
    invariant at == done and @has_searched(banner, clips, candidates, at)

    if not @ranking.is_in_higher_branch(cover.element, banner) { break }
    if rect.overlap(cover.obstacle.rect) is not none and @ranking.lies_over(cover.element, banner) {
      candidates.push(cover)
    }

    at += 1
  }

  // Then come the rest of its host's contents, of which only those in another layer cover it. The
  // others are skipped in runs, or nested banners would cost the square of their number.
  host = @ranking.hosts[banner]
  while at < @covers.size and @ranking.is_painted_after(@covers[at].element, host) {
    decreases @covers.size - at
    invariant @has_searched(banner, clips, candidates, at)

    cover = @covers[at]
    if @ranking.lies_over(cover.element, banner) {
      if rect.overlap(cover.obstacle.rect) is not none { candidates.push(cover) }
      at += 1
    } else {
      prove every i in at..@layer_ends[at] { not lies_over(@page, @covers[i].element, banner) } by {
        @ranking.later_lies_over_too(@page, cover.element, @covers[i].element, banner)
      }

      at = @layer_ends[at]
    }
  }

  prove every rest in @covers[at..] { not lies_over(@page, rest.element, banner) } by {
    @ranking.later_lies_over_too(@page, @covers[at].element, rest.element, banner)
  }

  candidates
}

// Lists all that clips the banner, from the outermost in.
fn Frame.clips_around(self, banner: Id) -> List<Candidate> {
  require banner < @placements.size
  claim every clip in result {
    clip.obstacle.effect is :clip and is_faithful(@page, banner, clip)
  }

  claim every id in 0..banner {
    if is_clipped_by(@page, banner, id) {
      any clip in result { clip.element == id }
    }
  }

  claim every i in 0..result.size, j in i + 1..result.size { result[i].element < result[j].element }

  var clips = List<Candidate>(), element = banner
  while element != viewport {
    invariant every clip in clips {
      clip.element >= element and clip.obstacle.effect is :clip and is_faithful(@page, banner, clip)
    }

    invariant every id in 0..banner {
      is_clipped_by(@page, banner, id)
        == (is_clipped_by(@page, element, id) or any clip in clips { clip.element == id })
    }

    invariant every i in 0..clips.size, j in i + 1..clips.size {
      clips[i].element > clips[j].element
    }

    element = @placements[element].clipper
    obstacle = Obstacle { effect: :clip, rect: @placements[element].rect }
    clips.push(Candidate { element, obstacle })
  }

  clips.reverse()
  clips
}
