// The footprints on one track, laid over each other so that a search can treat them as one.

import ../common/budget { Budget }
import ../progression { Positive }
import ./dial { Dial }
import ./footprint { Footprint, Track }

must only panic explicitly

pub type Overlay {
  pub readonly track: Track,
  // The period of its largest footprint.
  pub readonly period: Positive,
  // Roughly how many offsets it blocks, since any that its footprints share are counted again.
  pub readonly count: Int,
  dial: Dial,
}
  claim @dial.size == @track.cycle

pub spec fn Overlay.covers(self, offset: Int) -> Bool {
  @track.has(offset) and not @dial.is_clear(@track.mark_at(offset))
}

pub fn Overlay.new(track: Track, footprints: [Footprint]) -> Overlay {
  proved require every each in footprints { each.track() == track }
  claim result.track == track
  claim every offset: Int {
    if offset >= 0 {
      result.covers(offset) == any each in footprints { each.covers(offset) }
    }
  }

  var count = 0
  for each in footprints { count = count.saturating_add(each.count) }

  Overlay {
    track,
    period: footprints.max_by(each => each.count)?.period else track.spacing,
    count,
    dial: Dial(track.cycle, footprints.map(each => each.arc())),
  }
}

pub fn Overlay.blocks(self, offset: Int) -> Bool {
  require offset >= 0
  claim result == @covers(offset)

  offset % @track.spacing == @track.remainder and @dial.blocks(@track.mark(offset))
}

// Returns how many strides it takes to get from a blocked offset to one that it doesn't block, or
// none if it blocks them all.
pub fn Overlay.strides_to_clear(self, offset: Int, stride: Positive, edit work: Budget) -> Int? {
  require offset >= 0

  // A skip that stopped short would still be safe, but the search could then need billions of them.
  claim if @covers(offset) and result is some(fewest) {
    fewest >= 1 and not @covers(offset + stride * fewest)
  }

  claim every strides: Int {
    if @covers(offset) and strides >= 0 and not @covers(offset + stride * strides) {
      result is some(fewest) and fewest <= strides
    }
  }

  if stride % @track.spacing != 0 { return 1 }
  prove every strides: Int {
    if @track.has(offset) and strides >= 0 { @track.advances_evenly(offset, stride, strides) }
  } by {
    footprint.strides_advance_evenly(@track, offset, stride, strides)
  }

  @dial.moves_to_clear(@track.mark(offset), @track.mark(stride), edit work)
}
