// Why a comment is still whole after more text is put around it.
part of write

spec fn is_in_a_paragraph(paragraphs: [Escaped], remark: Remark) -> Bool {
  remark.note.comments.is_empty()
    or any paragraph in paragraphs { has_remark(paragraph.bytes, remark) }
}

proof fn remark_stays_inside(outer: [u8], inner: [u8], remark: Remark) {
  require outer.contains(inner), has_remark(inner, remark)

  claim has_remark(outer, remark)
}

proof fn comments_stay_inside(outer: [u8], inner: [u8], tree: Tree, position: Size) {
  require outer.contains(inner), has_comments(inner, tree, position)

  claim has_comments(outer, tree, position)

  prove every remark in tree.remarks_at(position) { has_remark(outer, remark) } by {
    remark_stays_inside(outer, inner, remark)
  }
}

proof fn comments_end_it(start: [u8], end: [u8], tree: Tree, position: Size) {
  require has_comments(end, tree, position)

  claim has_comments(start + end, tree, position)

  prove appears_at(start + end, end, start.size)

  comments_stay_inside(start + end, end, tree, position)
}

proof fn paragraphs_have_comments(paragraphs: [Escaped], text: [u8], tree: Tree, position: Size) {
  require every remark in tree.remarks_at(position) { is_in_a_paragraph(paragraphs, remark) }
  require every paragraph in paragraphs { text.contains(paragraph.bytes) }

  claim has_comments(text, tree, position)

  prove every remark in tree.remarks_at(position) { has_remark(text, remark) } by {
    if paragraphs.first_where(each => has_remark(each.bytes, remark)) is some(paragraph) {
      remark_stays_inside(text, paragraph.bytes, remark)
    }
  }
}
