// The windows that the layout is tested in. A name in brackets is that of a limit in
// site/layout.css, and its windows are just beside that limit, so they have to move with it.
// test/large_text.py has the limits that are tried with larger text.

// In these, the card has to be clear of the tower, and all text clear of the note on a drop.
pub const supported_windows = [
  // The corners of what's supported, which are beside [unsupported].
  (320, 548), (320, 1000), (640, 360), (2560, 360), (2560, 2160),
  (360, 640), (390, 800), (667, 375), (844, 390), (1280, 600), (1280, 800),  // Common screens.
  (700, 600), (768, 700),  // Half of a desktop's screen.
  (548, 548), (549, 548), (800, 800), (801, 800),  // [tall]
  (640, 480), (640, 481),  // [short]
  (464, 548),  // [two lines of advice]
  (704, 360), (1056, 481), (1056, 900),  // [one line of advice]
  (359, 548),  // [narrow toolbar]
  (374, 548), (375, 548),  // [narrow card]
  (700, 560), (562, 561),  // [low card]
]

// Most of these are too small to be supported, but the card and the dialogs can still be read.
pub const readable_windows = [
  (320, 568), (320, 440), (568, 260), (640, 280), (667, 375),  // Phones, both ways up.
  (427, 267), (320, 200), (1280, 800),                         // Zoomed in, and not.
  (320, 320), (800, 800),                                      // [tall]
  (600, 481),                                                  // [short]
  (562, 560), (562, 561),                                      // [low card]
  (844, 340), (600, 341),                                      // [very low card]
]
