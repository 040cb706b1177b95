// All that a replay takes of one banner in one page.
import ./forks
import ./frame { Culprit, Frame, View, lost_to }
import ./grouping { Groups, members }
import ./page { Id, Page, is_banner_at }
import ./pixels { all_pixels, blamed_pixels, visible_pixels }
import ./suspects { Lineup }

pub data Measurement {
  banner: Id,
  view: View,
  visible_without: Map<Id, Int>,  // its pixels without each suspect that hides any of it now
}

pub spec fn Measurement.without(self, suspect: Id) -> Int {
  @visible_without.get(suspect) else @view.sight.visible
}

// `first` is the page before any event, which the groups are made from.
pub spec fn is_view(view: View, page: Page, first: Page, is_grouped: Bool, banner: Int) -> Bool {
  view.sight.area == all_pixels(page, banner)
    and view.sight.visible == visible_pixels(page, banner)
    and every payer: Culprit {
      lost_to(view.losses, payer) == members(first, is_grouped, banner, payer)
        .sum(member => blamed_pixels(page, banner, member))
    }
}

pub spec fn Measurement.sees_past(self, page: Page, suspects: [Id]) -> Bool {
  @view.sight.area == all_pixels(page, @banner) and every suspect in suspects {
    @without(suspect) == pixels.visible_without(page, suspect, @banner)
  }
}

pub fn Measurement.new(now: Frame, lineup: Lineup, groups: Groups, banner: Id) -> Measurement {
  proved require lineup.fits(now.page) and is_banner_at(groups.page, banner)
  claim result.banner == banner
  claim is_view(result.view, now.page, groups.page, groups.is_grouped, banner)
  claim result.sees_past(now.page, lineup.suspects)

  line = now.sightline(banner)
  var view = line.view()
  visible_without = forks.look_past(line, view, lineup)  // It needs the covers' own names.
  groups.merge(edit view, banner)
  Measurement { banner, view, visible_without }
}
