// Until someone leaves a screen, the page takes any call that's just like one in doubt for another
// try of it, and reports that one's success. So if a change can be undone and made again on one
// screen, its form sends a `page.uuid()` of its own, and a button sends a new one at each press.
// The server has no use for it. A mutation that saves money or an offer can't be called without
// one.
pub type FormId = Text
