// One asset's way into the ring, part by part and row by row.

import ./assets { Asset }
import ./commands { Alignments, Fence }
import ./draft { Draft, Limits, Origin, grew_for, is_held_up, is_placed }
import ./ring { Ring }
import ./rows { row_count, row_layout }
import ./rules { has_row }
import ./slab { Slot }

// Most assets are staged in one go, so only one that has been interrupted keeps its progress.
pub type Upload { pub readonly asset: Asset, interrupted: Box<Progress>? = none }
  claim if @interrupted is some(progress) { progress.value.is_within(@asset) }

// The next row to stage, where its part's bytes begin in the asset, and the fence of the rows
// before it.
data Progress { part_index: Size = 0, row: Size = 0, part_start: Size = 0, fence: Fence = 0 }

pub fn Upload.new(take asset: Asset) -> Upload { Upload { asset } }

// Gives the asset back.
pub fn Upload.into_asset(take self) -> Asset { take @asset }

// For an upload that isn't wholly staged, the fence of the last batch that has any of its bytes, or
// 0 if none has.
pub fn Upload.last_fence(self) -> Fence { @interrupted?.value.fence else 0 }

// For an upload that isn't wholly staged, the largest pitch of the rows that are left, or 0 if it
// has no rows.
pub fn Upload.largest_pitch_left(self, alignments: Alignments) -> Size {
  claim result == 0 or @has_row_left(result, alignments)
  claim every pitch: Int {
    if @has_row_left(pitch, alignments) { pitch <= result }
  }

  progress = @interrupted?.value else Progress {}
  var largest: Size = 0
  for index in progress.part_index..@asset.parts.size {
    part = @asset.parts[index]
    next_row = if index == progress.part_index { progress.row } else { 0 }
    if next_row < row_count(part) { largest = max(largest, row_layout(part, alignments).pitch) }
  }

  largest
}

// Adds rows to the draft until they run out, or its limits or the ring's room do. Returns whether
// every row now has a place.
pub inline fn Upload.place(edit self, edit draft: Draft, slot: Slot) -> Bool {
  (@interrupted is none and draft.add_mesh(slot, @asset)) or @place_rows(edit draft, slot)
}

fn Upload.place_rows(edit self, edit draft: Draft, slot: Slot) -> Bool {
  claim grew_for(draft.origins, old draft.origins, slot, @asset) and identical(@asset, old @asset)
  claim are_rows_placed(
    @asset,
    (old self).progress(),
    if result { Progress.end_of(@asset) } else { @progress() },
    draft.origins,
    old draft.origins,
    slot,
  )
  claim result
    or @last_fence()
      == if draft.origins.size > old draft.origins.size {
        draft.batch.fence
      } else {
        (old self).last_fence()
      }

  claim result or @is_held_up(draft.ring, draft.limits_left, draft.alignments, draft.keep_free)

  var progress = @interrupted.take()?.value else Progress {}
  while @asset.parts.get(progress.part_index) is some(part) {
    decreases (@asset.parts.size - progress.part_index, draft.limits_left.commands)
    invariant progress.is_within(@asset)

    // The new commands are for the rows that `progress` has passed, and no others.
    invariant are_rows_placed(
      @asset,
      (old self).progress(),
      progress,
      draft.origins,
      old draft.origins,
      slot,
    )

    rows_left = row_count(part) - progress.row
    if rows_left > 0 {
      Progress { part_index, part_start, row, .. } = progress
      placed = draft.add_rows(slot, @asset, part_index, part_start, row, rows_left)
      if placed == 0 { break }
      progress.fence = draft.batch.fence
      progress.row += placed
      if placed < rows_left { continue }
    }

    progress.part_start += part.unchecked_size()
    progress.part_index += 1
    progress.row = 0
  }

  if progress.part_index == @asset.parts.size { return true }
  @interrupted = Box.of(progress)
  false
}

// The claims above are written in these terms, which are never compiled.

// The next row is over what's left of the limits, or the ring is short of room for it.
pub spec fn Upload.is_held_up(
  self,
  ring: Ring,
  limits_left: Limits,
  alignments: Alignments,
  keep_free: Int,
) -> Bool {
  progress = @interrupted?.value else return false
  part = @asset.parts.get(progress.part_index) else return false
  progress.row < rules.row_count(part)
    and is_held_up(part, ring, limits_left, alignments, keep_free)
}

// For an upload that isn't wholly staged, whether this row is.
pub spec fn Upload.has_staged(self, index: Int, row: Int) -> Bool {
  @progress().is_past(index, row)
}

// For an upload that isn't wholly staged, whether a row with this pitch is left.
pub spec fn Upload.has_row_left(self, pitch: Int, alignments: Alignments) -> Bool {
  any index in 0..@asset.parts.size {
    @is_unfinished(index) and rules.row_pitch(@asset.parts[index], alignments) == pitch
  }
}

// The pitch of the next row to stage, for an upload that has been interrupted.
pub spec fn Upload.next_pitch(self, alignments: Alignments) -> Int? {
  claim if result is some(pitch) { @has_row_left(pitch, alignments) }

  progress = try @interrupted?.value
  part = try @asset.parts.get(progress.part_index)
  if progress.row < rules.row_count(part) { rules.row_pitch(part, alignments) } else { none }
}

// The part has a last row, which isn't staged.
spec fn Upload.is_unfinished(self, index: Int) -> Bool {
  part = @asset.parts.get(index) else return false
  rules.row_count(part) > 0 and not @has_staged(index, rules.row_count(part) - 1)
}

spec fn Upload.progress(self) -> Progress { @interrupted?.value else Progress {} }

spec fn Progress.end_of(asset: Asset) -> Progress { Progress { part_index: asset.parts.size } }

spec fn Progress.is_past(self, index: Int, row: Int) -> Bool {
  index < @part_index or (index == @part_index and row < @row)
}

// The commands that were added to `before` are for exactly the rows between `from` and `to`.
spec fn are_rows_placed(
  asset: Asset,
  from: Progress,
  to: Progress,
  origins: [Origin],
  before: [Origin],
  slot: Slot,
) -> Bool {
  not from.is_past(to.part_index, to.row)
    and (every index: Int {
      every row: Int {
        if has_row(asset, index, row) and to.is_past(index, row) and not from.is_past(index, row) {
          origins.size > before.size and is_placed(origins, slot, index, row)
        }
      }
    })
    and every at in before.size..origins.size {
      not from.is_past(origins[at].index, origins[at].first_row())
        and to.is_past(origins[at].index, origins[at].last_row())
    }
}

spec fn Progress.is_within(self, asset: Asset) -> Bool {
  @part_index <= asset.parts.size
    and (@part_index < asset.parts.size or @row == 0)
    and @part_start == rules.part_start(asset, @part_index)
    and if asset.parts.get(@part_index) is some(part) { @row <= rules.row_count(part) }
}
