// The terms that the streamer's claims are written in. None of this is compiled.

import ./commands { Alignments, Batch, Command }
import ./ring { Ring, keeps_spans }

// Everything that `before` held for the card is still held, with the same bytes.
pub spec fn keeps_what_was_held(after: Ring, before: Ring) -> Bool {
  after.memory.size == before.memory.size
    and keeps_spans(after.spans.items(), before.spans.items())
    and every span in before.spans {
      every at in span.start..span.end { after.memory[at] == before.memory[at] }
    }
}

// Each command's bytes are held until the batch's fence.
pub spec fn holds_batch(ring: Ring, batch: Batch) -> Bool {
  every command in batch.commands {
    any index in 0..ring.spans.size {
      ring.spans[index].start <= command.ring_offset()
        and ring.spans[index].end >= end_of(command)
        and ring.spans[index].fence == batch.fence
    }
  }
}

// None of the command's bytes are ones that `ring` holds for the card.
pub spec fn is_free_for(ring: Ring, command: Command) -> Bool {
  every span in ring.spans {
    span.end <= command.ring_offset() or end_of(command) <= span.start
  }
}

// No two of the commands share a byte of the ring.
pub spec fn are_apart(commands: [Command]) -> Bool {
  every later in 0..commands.size {
    every earlier in 0..later {
      end_of(commands[earlier]) <= commands[later].ring_offset()
        or end_of(commands[later]) <= commands[earlier].ring_offset()
    }
  }
}

// What holds of a batch all the while that it's being laid out.
pub spec fn is_laid_out(batch: Batch, ring: Ring, alignments: Alignments) -> Bool {
  holds_batch(ring, batch)
    and are_apart(batch.commands)
    and every command in batch.commands { is_aligned(command, alignments) }
}

// `after` is `before` with more commands, in space that `ring` had free.
pub spec fn grew_into_free_space(after: Batch, before: Batch, ring: Ring) -> Bool {
  after.fence == before.fence
    and after.commands.size >= before.commands.size
    and every index, command in after.commands {
      if index < before.commands.size {
        command == before.commands[index]
      } else {
        is_free_for(ring, command)
      }
    }
}

pub spec fn is_aligned(command: Command, alignments: Alignments) -> Bool {
  match command {
    :copy_image(rows) =>
      rows.ring_offset % alignments.image_offset == 0 and rows.row_pitch % alignments.row_pitch == 0
    :copy_buffer(bytes) => bytes.ring_offset % alignments.buffer_offset == 0
  }
}

pub spec fn bytes_in(batch: Batch) -> Int { batch.commands.sum(command => padded_size(command)) }

spec fn end_of(command: Command) -> Int { command.ring_offset() + padded_size(command) }

spec fn padded_size(command: Command) -> Int {
  match command {
    :copy_image(rows) => rows.row_count * rows.row_pitch
    :copy_buffer(bytes) => bytes.range.size
  }
}
