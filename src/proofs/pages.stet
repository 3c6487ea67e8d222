// The terms that follow each mark while lanes flow down the pages.
part of pages

spec fn Page.has_mark(self, lane: Int, mark: Mark) -> Bool {
  any band in @bands { band.lane == lane and band.block.copies(mark) > 0 }
}

spec fn is_placed(pages: [Page], lane: Int, mark: Mark) -> Bool {
  any page in pages { page.has_mark(lane, mark) }
}

spec fn are_pages_of(pages: [Page], window: Size, scale: Scale, rows: Int) -> Bool {
  pages.size > 0 and every page in pages {
    page.window == window and page.scale == scale and page.is_stacked_in(rows)
  }
}
