// Takes a site from pages to entries, and accounts for every block on the way.
import ./announcements { Announcement }
import ./blocks { Block, Omitted }
import ./contexts { Context }
import ./cutting { Use }
import ./dates { Order }
import ./doubts { Doubt }
import ./growing
import ./merging { Entry, times_held }
import ./passing
import ./planning
import ./reader { Page }

pub data Migration {
  entries: List<Entry>,
  furniture: List<Block>,
  omitted: List<Omitted>,
  doubts: List<Doubt>,
  runs: ProofOnly<List<Entry>>,  // The entries before any has grown into another.
}

spec fn times_in(blocks: [Block], block: Block) -> Int { blocks.count(each => each == block) }

spec fn times_omitted(omitted: [Omitted], block: Block) -> Int {
  omitted.count(each => each.block == block)
}

spec fn times_on(pages: [Page], block: Block) -> Int {
  pages.sum(page => times_in(page.blocks, block) + times_omitted(page.omitted, block))
}

pub fn migrate(pages: [Page], order: Order?) -> Migration {
  // Every block of text is assigned to an entry, recognized as site furniture or reported. None is
  // lost, doubled or made up.
  claim every block: Block {
    times_on(pages, block)
      == result.entries.sum(entry => times_held(entry.copies, block))
        + times_in(result.furniture, block)
        + times_omitted(result.omitted, block)
  }

  // Exact repeats are in one run, the runs have all that's imported, and no run is parted.
  claim merging.has_no_repeats(result.runs) and growing.keeps_whole(result.entries, result.runs)
  claim every run in result.runs {
    every one in run.copies { one.particulars == run.copies[0].particulars }
  }

  claim every block: Block {
    result.runs.sum(run => times_held(run.copies, block))
      == result.entries.sum(entry => times_held(entry.copies, block))
  }

  plans = planning.plan(pages, order)
  var found = List<Announcement>(), furniture = List<Block>(), omitted = List<Omitted>()
  for at, page in pages {
    invariant every block: Block {
      times_on(pages[..at], block)
        == times_held(found, block) + times_in(furniture, block) + times_omitted(omitted, block)
    }

    piles = deal(page.blocks, plans[at].uses)
    found.append(announce_all(piles.pieces, order))
    furniture.extend(piles.furniture)
    omitted.extend(page.omitted)
    omitted.extend(piles.omitted)
  }

  passing.keep_years(edit found)
  runs = merging.merge(found)
  Migration {
    runs: proof_only(runs),
    entries: growing.grow(runs),
    furniture,
    omitted,
    doubts: plans.flat_map(plan => plan.doubts),
  }
}

data Piece { blocks: List<Block>, context: Context }

data Piles { pieces: List<Piece> = [], furniture: List<Block> = [], omitted: List<Omitted> = [] }

spec fn times_cut(pieces: [Piece], block: Block) -> Int {
  pieces.sum(piece => times_in(piece.blocks, block))
}

fn deal(blocks: [Block], uses: [Use]) -> Piles {
  require uses.size == blocks.size
  claim every block: Block {
    times_in(blocks, block)
      == times_cut(result.pieces, block)
        + times_in(result.furniture, block)
        + times_omitted(result.omitted, block)
  }

  var piles = Piles {}
  for at, next in blocks {
    invariant every block: Block {
      times_in(blocks[..at], block)
        == times_cut(piles.pieces, block)
          + times_in(piles.furniture, block)
          + times_omitted(piles.omitted, block)
    }

    match uses[at] {
      :furniture => piles.furniture.push(next)
      :omitted(reason) => piles.omitted.push(Omitted { reason, block: next })
      :starts_entry(context) => piles.pieces.push(Piece { blocks: [next], context })
      :continues_entry => piles.pieces[piles.pieces.size - 1].blocks.push(next)
    }
  }

  piles
}

fn announce_all(pieces: [Piece], order: Order?) -> List<Announcement> {
  claim every block: Block { times_held(result, block) == times_cut(pieces, block) }

  pieces.map(piece => announcements.announce(piece.blocks, piece.context, order))
}
