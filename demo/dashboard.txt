# One frame of a dashboard, with a dialog open on top of it.
screen 800 500

texture dot 12 12
34c38f00 34c38f00 34c38f00 34c38f70 34c38fcf 34c38fff 34c38fff 34c38fcf 34c38f70 34c38f00 34c38f00 34c38f00
34c38f00 34c38f10 34c38fcf 34c38fff 34c38fff 34c38fff 34c38fff 34c38fff 34c38fff 34c38fcf 34c38f10 34c38f00
34c38f00 34c38fcf 34c38fff 34c38fff 34c38fff 34c38fff 34c38fff 34c38fff 34c38fff 34c38fff 34c38fcf 34c38f00
34c38f70 34c38fff 34c38fff 34c38fff 34c38fff 34c38fff 34c38fff 34c38fff 34c38fff 34c38fff 34c38fff 34c38f70
34c38fcf 34c38fff 34c38fff 34c38fff 34c38fff 34c38fff 34c38fff 34c38fff 34c38fff 34c38fff 34c38fff 34c38fcf
34c38fff 34c38fff 34c38fff 34c38fff 34c38fff 34c38fff 34c38fff 34c38fff 34c38fff 34c38fff 34c38fff 34c38fff
34c38fff 34c38fff 34c38fff 34c38fff 34c38fff 34c38fff 34c38fff 34c38fff 34c38fff 34c38fff 34c38fff 34c38fff
34c38fcf 34c38fff 34c38fff 34c38fff 34c38fff 34c38fff 34c38fff 34c38fff 34c38fff 34c38fff 34c38fff 34c38fcf
34c38f70 34c38fff 34c38fff 34c38fff 34c38fff 34c38fff 34c38fff 34c38fff 34c38fff 34c38fff 34c38fff 34c38f70
34c38f00 34c38fcf 34c38fff 34c38fff 34c38fff 34c38fff 34c38fff 34c38fff 34c38fff 34c38fff 34c38fcf 34c38f00
34c38f00 34c38f10 34c38fcf 34c38fff 34c38fff 34c38fff 34c38fff 34c38fff 34c38fff 34c38fcf 34c38f10 34c38f00
34c38f00 34c38f00 34c38f00 34c38f70 34c38fcf 34c38fff 34c38fff 34c38fcf 34c38f70 34c38f00 34c38f00 34c38f00

fill copy 000000 0 0 800 500  # clear
fill blend ffffff 0 0 800 500  # window background
fill blend eef1f6 0 0 800 500  # theme background
polygon blend dfe6f3 0 500 0 300 800 120 800 500  # wallpaper
fill blend f6f7fb 180 56 620 444  # page background

fill blend 00000028 0 0 184 500  # sidebar shadow
fill blend 232b3e 0 0 180 500  # sidebar
fill blend ffffff20 0 108 180 36  # selected item
image blend dot 20 84
fill blend aab4cc 44 86 90 8
image blend dot 20 120
fill blend aab4cc 44 122 110 8
image blend dot 20 156
fill blend aab4cc 44 158 70 8
image blend dot 20 192
fill blend aab4cc 44 194 100 8

fill blend 00000020 180 0 620 60  # toolbar shadow
fill blend ffffff 180 0 620 56  # toolbar
fill blend 39425a 204 22 140 12

clip 180 60 620 440
fill blend 0000000c 200 78 284 180  # sales: outer shadow
fill blend 00000014 203 80 278 174  # sales: inner shadow
fill blend ffffff 204 80 276 170  # sales: card
fill blend 39425a 220 96 90 10
fill blend f8faff 220 120 244 114  # sales: chart background
polygon blend 556ee6a0 220 234 220 204 261 179 301 192 342 156 383 170 423 138 464 146 464 234
fill blend 0000000c 496 78 284 180  # visits: outer shadow
fill blend 00000014 499 80 278 174  # visits: inner shadow
fill blend ffffff 500 80 276 170  # visits: card
fill blend 39425a 516 96 90 10
fill blend f8faff 516 120 244 114  # visits: chart background
fill blend f1b44c 530 194 30 40
fill blend f1b44c 576 162 30 72
fill blend f1b44c 622 176 30 58
fill blend f1b44c 668 136 30 98
fill blend f1b44c 714 154 30 80
fill blend 0000000c 200 272 580 270  # orders: outer shadow
fill blend 00000014 203 274 574 264  # orders: inner shadow
fill blend ffffff 204 274 572 260  # orders: card
fill blend 39425a 220 290 90 10
fill blend f0f3fa 204 314 572 36  # orders: row
image blend dot 220 326
fill blend 8791a8 244 328 480 8
screen-copy 204 386 572 36 204 314  # orders: repeated row
screen-copy 204 458 572 36 204 314  # orders: repeated row
unclip

fill blend 10152260 0 0 800 500  # dimming behind the dialog
polygon blend 00000030 292 156 588 156 594 158 596 164 596 348 594 354 588 356 292 356 286 354 284 348 284 164 286 158  # dialog shadow
polygon blend ffffff 298 158 582 158 588 160 590 166 590 340 588 346 582 348 298 348 292 346 290 340 290 166 292 160  # dialog
fill blend 39425a 314 184 150 12
fill blend aab4cc 314 218 250 8
fill blend aab4cc 314 238 200 8
fill blend 556ee6 476 296 90 32  # button
