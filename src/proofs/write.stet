// Why a comment is still whole after more text is put around it.
part of write

spec fn is_in_a_paragraph(paragraphs: [Escaped], remark: Remark) -> Bool {
  remark.note.comments.is_empty()
    or any paragraph in paragraphs { has_remark(paragraph.bytes, remark) }
}
