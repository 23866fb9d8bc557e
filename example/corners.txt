corner typical tt 0.90 25
  window DFF 40 20
corner slow ss 0.81 125
  window DFF 60 25
corner fast ff 0.99 -40
  window DFF 30 15
