// Why a comment is still whole after more text is put around it.
part of write

spec fn is_in_a_paragraph(paragraphs: [Escaped], remark: Remark) -> Bool {
  remark.note.comments.is_empty()
    or any paragraph in paragraphs { has_remark(paragraph.bytes, remark) }
}

proof fn comments_stay_inside(outer: [u8], inner: [u8], tree: Tree, position: Size) {
  require outer.contains(inner), has_comments(inner, tree, position)

  claim has_comments(outer, tree, position)
}

proof fn paragraphs_have_comments(paragraphs: [Escaped], text: [u8], tree: Tree, position: Size) {
  require every remark in tree.remarks_at(position) { is_in_a_paragraph(paragraphs, remark) }
  require every paragraph in paragraphs { text.contains(paragraph.bytes) }

  claim has_comments(text, tree, position)
}
