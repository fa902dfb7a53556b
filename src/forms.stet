// The page takes any call that's just like one in doubt for another try of it, and reports that
// one's success. So a form that saves money or an offer sends a `page.uuid()` that's its own, to
// tell it from an earlier form that had the same things typed in it. The server has no use for it.
pub type FormId = Text
