// What claims mean by durable, in terms of the calls that the device has been given and answered.

import ../device { Device, FileId, FileKind }
import ./frames { Position }

pub spec fn has_not_failed(file: FileId) -> Bool {
  Device.write(file) never failed and Device.flush(file) never failed
}

// The file hasn't failed in this call, which either made it or was left it by the call before.
pub spec fn is_sound(file: FileId, inherited: FileId?) -> Bool {
  has_not_failed(file) and (file == inherited or Device.create(file) returned _)
}

// Each file that has failed is of this kind, and is numbered below `end`. So later ones are sound.
pub spec fn has_only_failed_below(kind: FileKind, end: Int) -> Bool {
  (every Device.write(file) failed _ { file.kind == kind and file.number < end })
    and every Device.flush(file) failed _ { file.kind == kind and file.number < end }
}

// No segment after this one has failed, though pages may have.
pub spec fn has_not_failed_after(segment: Size) -> Bool {
  (every Device.write(file) failed _ { file.kind is :pages or file.number <= segment })
    and every Device.flush(file) failed _ { file.kind is :pages or file.number <= segment }
}

// No segment up to this one has failed.
pub spec fn has_not_failed_up_to(segment: Int) -> Bool {
  (every Device.write(file) failed _ { file.kind is not :log or file.number > segment })
    and every Device.flush(file) failed _ { file.kind is not :log or file.number > segment }
}

// Each write to the file was followed by a flush of it, and none of those calls failed.
pub spec fn is_flushed(file: FileId) -> Bool {
  has_not_failed(file)
    and after Device.write(written) returned _ { written != file or Device.flush(file) returned _ }
}

// The file was made, and the names have been flushed since without a failure.
pub spec fn is_named(file: FileId) -> Bool {
  Device.create(file) returned _
    and after Device.create(created) returned _ {
      created != file or (Device.flush_names returned _ and Device.flush_names never failed)
    }
}

// The latest write put a frame with this payload at this position in the log.
pub spec fn has_just_written(payload: [u8], at: Position) -> Bool {
  last Device.write(file, offset, bytes) returned _
    and file == FileId { kind: :log, number: at.segment }
    and offset == at.offset
    and frames.starts_with_frame(bytes, payload, at)
}

// Some write did.
pub spec fn has_written(payload: [u8], at: Position) -> Bool {
  any Device.write(file, offset, bytes) returned _ {
    file == FileId { kind: :log, number: at.segment }
      and offset == at.offset
      and frames.starts_with_frame(bytes, payload, at)
  }
}
