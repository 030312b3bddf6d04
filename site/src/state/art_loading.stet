// Loading an artist's sheet, and what the page says about it.
import browser
import widgets/toasts
import ../art/pictures
import ../rules/loading { Batch, Skip }
import ../rules/refusal { Refusal }
import ../rules/sheet_file
import ./editor

pub data Report {
  key id: Int,
  file_name: Text,
  first_count: Int,
  different_count: Int,
  skipped: List<Skip>,
}

// The newest is first.
pub var reports: List<Report> = []
var loads = 0

// Each sheet may be a batch of its own, so none is dropped for the next.
pub action load(file: File) {
  queue if running

  batch = await read(file) catch refusal {
    toasts.show(
      "{Files.name(file)} {refusal.reason()}. Your project is unchanged.",
      kind: :error,
      duration: 15s,
    )
    return
  }

  editor.catch_up()
  @loads += 1
  report = Report {
    id: @loads,
    file_name: Files.name(file),
    first_count: batch.first_count(editor.art),
    different_count: batch.different_count(editor.art),
    skipped: batch.skipped,
  }

  editor.change(it => it.tileset.add_art(batch.art))

  // Skipped slots stay up until they're dismissed, even through another load.
  @reports.retain(older => not older.skipped.is_empty())
  @reports.insert(0, report)
}

pub fn dismiss(id: Int) { @reports.retain(report => report.id != id) }

// The size is checked first, so that a large file that's no sheet is never read.
fn read(file: File) -> Batch fails Refusal {
  header = Files.slice(file, 0, sheet_file.header_size)
  rows = sheet_file.rows_in(await Files.read_bytes(header) else fail Refusal.unreadable)
  plain = sheet_file.pixels_only(await Files.read_bytes(file) else fail Refusal.unreadable)
  bitmap = await window.create_image_bitmap(
    Blob([Uint8Array(plain)]),
    color_space_conversion: :none_value,
  ) catch _ {
    fail Refusal.damaged
  }

  pen = OffscreenCanvas(bitmap.width, bitmap.height).get_context("2d", will_read_frequently: true)
    else panic("a new canvas has a 2D context")
  pen.draw_image(bitmap, 0, 0)
  rgba = pen.get_image_data(0, 0, bitmap.width, bitmap.height).data.list()
  loading.batch_in(rgba, rows, shape => pictures.of_tile(:drawn(shape)))
}
