// A page's nested elements, the changes that can be made to them, and where each lands on screen.
import ./rect { Rect }

// In pixels. The limits let any area fit in an Int.
pub type Offset = Int where -1_000_000_000 <= it <= 1_000_000_000
pub type Length = Int where 0 <= it <= 1_000_000_000

// An element's position in its Page.
pub type Id = Size

// The viewport is the first element. It clips, and all the others are inside it.
pub const viewport: Id = 0

pub type Anchor =
  | scrolling            // moves with its parent's contents
  | fixed                // is placed in the viewport, which alone clips it
  | sticky(top: Offset)  // scrolls until it's this far below the top of what clips it

pub data Element {
  name: Text,
  parent: Id = viewport,
  x: Offset = 0,
  y: Offset = 0,
  width: Length,
  height: Length,
  scroll_x: Offset = 0,
  scroll_y: Offset = 0,
  z: Int? = none,
  anchor: Anchor = :scrolling,
  clips: Bool = false,
  is_transparent: Bool = false,
  is_banner: Bool = false,
}

// What a change leaves out stays as it was.
pub type Change =
  | scroll(x: Offset?, y: Offset?)
  | move(x: Offset?, y: Offset?)
  | resize(width: Length?, height: Length?)

pub type Page { pub readonly elements: List<Element> }
  claim @elements.size > 0
  // A parent comes before its children, so no element is inside itself.
  claim every id in 1..@elements.size { @elements[id].parent < id }

pub fn Page.new(width: Length, height: Length) -> Page {
  Page {
    elements: [Element { name: "viewport", width, height, clips: true, is_transparent: true }],
  }
}

pub fn Page.add(edit self, take element: Element) -> Id {
  require element.parent < @elements.size

  @elements.push(element)
  @elements.size - 1
}

pub spec fn is_banner_at(page: Page, id: Int) -> Bool { page.elements.get(id)?.is_banner == true }

pub spec fn banners(page: Page) -> [Int] {
  range_list(0, page.elements.size).filter(id => is_banner_at(page, id))
}

// Whether an element is `outer` itself, or is among its contents at any depth.
pub spec fn is_inside(page: Page, id: Int, outer: Int) -> Bool {
  claim if result { outer <= id }
  decreases id

  id == outer or (0 < id < page.elements.size and is_inside(page, page.elements[id].parent, outer))
}

pub spec fn Element.after(self, change: Change) -> Element {
  match change {
    :scroll(x, y) => Element { ..self, scroll_x: x else @scroll_x, scroll_y: y else @scroll_y }
    :move(x, y) => Element { ..self, x: x else @x, y: y else @y }
    :resize(w, h) => Element { ..self, width: w else @width, height: h else @height }
  }
}

pub spec fn Page.after(self, id: Id, change: Change) -> Page {
  element = @elements.get(id) else return self
  Page { elements: @elements.with_item_at(id, element.after(change)) }
}

pub fn Page.apply(edit self, id: Id, change: Change) {
  claim self == (old self).after(id, change)

  edit element = @elements[id]
  match change {
    :scroll(x, y) => {
      element.scroll_x = x else element.scroll_x
      element.scroll_y = y else element.scroll_y
    }
    :move(x, y) => {
      element.x = x else element.x
      element.y = y else element.y
    }
    :resize(width, height) => {
      element.width = width else element.width
      element.height = height else element.height
    }
  }
}

// Whether this is the same page, except that the suspects and all inside them are transparent.
pub spec fn Page.is_without(self, page: Page, suspects: [Id]) -> Bool {
  @elements.size == page.elements.size and every id, element in page.elements {
    is_gone = any suspect in suspects { is_inside(page, id, suspect) }
    @elements[id] == Element { ..element, is_transparent: element.is_transparent or is_gone }
  }
}

// Such a page, for a proof to name where the program never builds it.
pub spec fn Page.cleared_of(self, suspect: Id) -> Page {
  claim result.is_without(self, [suspect])

  elements = range_list(0, @elements.size).map(id => {
    element = @elements.get(id) else @elements[viewport]
    Element { ..element, is_transparent: element.is_transparent or is_inside(self, id, suspect) }
  })

  Page { elements }
}

pub fn Page.without(self, suspects: [Id]) -> Page {
  claim result.is_without(self, suspects)

  var is_gone = List.filled(@elements.size, false)
  for suspect in suspects { is_gone[suspect] = true }

  var elements = List<Element>()
  for id, element in @elements {
    invariant elements.size == id and is_gone.size == @elements.size
    invariant every rest in id..is_gone.size {
      is_gone[rest] == any suspect in suspects { suspect == rest }
    }

    invariant every done in 0..id {
      is_gone[done] == any suspect in suspects { is_inside(self, done, suspect) }
    }

    invariant every done in 0..id {
      elements[done] == Element {
        ..@elements[done],
        is_transparent: @elements[done].is_transparent or is_gone[done],
      }
    }

    if id != viewport and is_gone[element.parent] { is_gone[id] = true }
    elements.push(Element { ..element, is_transparent: element.is_transparent or is_gone[id] })
  }

  Page { elements }
}

// The nearest element that clips this one.
pub spec fn Page.clipper_of(self, id: Int) -> Id {
  claim result == viewport or result < id < @elements.size
  decreases id

  if not 0 < id < @elements.size or @elements[id].anchor is :fixed { return viewport }
  parent = @elements[id].parent
  if @elements[parent].clips { parent } else { @clipper_of(parent) }
}

// Where an element's left edge is on screen.
pub spec fn Page.left_of(self, id: Int) -> Int {
  decreases id

  if not 0 < id < @elements.size { return 0 }
  element = @elements[id]
  if element.anchor is :fixed { return element.x }
  @left_of(element.parent) + element.x - @elements[element.parent].scroll_x
}

// Where an element's top edge is on screen.
pub spec fn Page.top_of(self, id: Int) -> Int {
  decreases id

  if not 0 < id < @elements.size { return 0 }
  element = @elements[id]
  parent = @elements[element.parent]
  scrolled = @top_of(element.parent) + element.y - parent.scroll_y
  match element.anchor {
    :fixed => element.y
    :scrolling => scrolled
    :sticky(top) => {
      line = @top_of(@clipper_of(id)) + top
      lowest = @top_of(element.parent) + parent.height - element.height
      max(scrolled, if parent.clips { line } else { min(line, lowest) })
    }
  }
}

// Whether the placement is where this element belongs.
pub spec fn Page.is_placed(self, id: Int, placement: Placement) -> Bool {
  @elements.get(id) is some(element)
    and placement.rect.left == @left_of(id)
    and placement.rect.top == @top_of(id)
    and placement.rect.right == @left_of(id) + element.width
    and placement.rect.bottom == @top_of(id) + element.height
    and placement.clipper == @clipper_of(id)
}

pub data Placement {
  rect: Rect,   // measured from the viewport's top left corner
  clipper: Id,  // the nearest element that clips this one
}

// Returns each element's placement, by its Id.
pub fn Page.place(self) -> List<Placement> {
  claim result.size == @elements.size
  claim every id, placement in result { @is_placed(id, placement) }
  claim every id, element in @elements {
    result[id].rect.exact_area() == element.width * element.height
  }

  screen = @elements[viewport]
  var placements = List<Placement>()
  placements.push(Placement { rect: Rect.at(0, 0, screen.width, screen.height), clipper: viewport })
  for id in 1..@elements.size {
    // An element's ancestors come before it, so they're already in their places.
    invariant every done, placement in placements { @is_placed(done, placement) }

    placements.push(@place_one(@elements[id], placements))
  }

  placements
}

// `earlier` has to include the placements of the element's ancestors.
fn Page.place_one(self, element: Element, earlier: [Placement]) -> Placement {
  claim result.rect.exact_area() == element.width * element.height

  if element.anchor is :fixed {
    rect = Rect.at(element.x, element.y, element.width, element.height)
    return Placement { rect, clipper: viewport }
  }

  parent = @elements[element.parent]
  outer = earlier[element.parent]
  clipper = if parent.clips { element.parent } else { outer.clipper }
  x = outer.rect.left - parent.scroll_x + element.x
  var y = outer.rect.top - parent.scroll_y + element.y

  if element.anchor is :sticky(top) {
    var stuck = earlier[clipper].rect.top + top

    // It leaves with its parent's bottom edge. The contents of a parent that scrolls have no end.
    if not parent.clips { stuck = min(stuck, outer.rect.bottom - element.height) }
    y = max(y, stuck)
  }

  Placement { rect: Rect.at(x, y, element.width, element.height), clipper }
}
