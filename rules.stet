// The terms that the streamer's claims are written in. None of this is compiled.

import ./commands { Alignments, Batch, Command }
import ./ring { Ring, keeps_spans }

// Everything that `before` held for the card is still held, with the same bytes.
pub spec fn keeps_what_was_held(after: Ring, before: Ring) -> Bool {
  after.memory.size == before.memory.size
    and keeps_spans(after.spans.items(), before.spans.items())
    and every span in before.spans {
      every at in span.start..span.end { after.memory[at] == before.memory[at] }
    }
}

// Each command's bytes are held until the batch's fence.
pub spec fn holds_batch(ring: Ring, batch: Batch) -> Bool {
  every command in batch.commands {
    any index in 0..ring.spans.size {
      ring.spans[index].start <= command.ring_offset()
        and ring.spans[index].end >= command.ring_offset() + padded_size(command)
        and ring.spans[index].fence == batch.fence
    }
  }
}

pub spec fn is_aligned(command: Command, alignments: Alignments) -> Bool {
  match command {
    :copy_image(rows) =>
      rows.ring_offset % alignments.image_offset == 0 and rows.row_pitch % alignments.row_pitch == 0
    :copy_buffer(bytes) => bytes.ring_offset % alignments.buffer_offset == 0
  }
}

pub spec fn bytes_in(batch: Batch) -> Int { batch.commands.sum(command => padded_size(command)) }

spec fn padded_size(command: Command) -> Int {
  match command {
    :copy_image(rows) => rows.row_count * rows.row_pitch
    :copy_buffer(bytes) => bytes.range.size
  }
}
