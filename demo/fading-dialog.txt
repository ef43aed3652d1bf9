# One frame of a dialog that's fading in over a page. The toolkit gives each panel a layer as large
# as the screen.
screen 800 500

layer 255 0 0 800 500  # page
fill blend f6f7fb 0 0 800 500  # page background
fill blend 232b3e 0 0 180 500  # sidebar
fill blend ffffff 204 80 572 170  # chart: card
polygon blend 556ee6a0 220 234 220 204 310 179 400 192 490 126 580 170 670 108 760 146 760 234  # chart
fill blend ffffff 204 274 572 200  # orders: card
fill blend 8791a8 220 300 540 8  # orders: row
screen-copy 220 330 540 8 220 300  # orders: repeated row
screen-copy 220 360 540 8 220 300  # orders: repeated row
unlayer

layer 0 0 0 800 500  # closed menu
fill blend ffffff 600 0 200 300  # menu
unlayer

fill blend 10152230 0 0 800 500  # dimming behind the dialog
layer 128 0 0 800 500  # fading dialog
fill blend 00000030 284 156 312 200  # dialog shadow
fill blend ffffff 290 158 300 190  # dialog
fill blend 39425a 290 158 300 40  # title bar
fill blend ffffff 314 172 150 12  # title
fill blend aab4cc 314 218 250 8
fill blend aab4cc 314 238 200 8
fill blend 556ee6 476 296 90 32  # button
unlayer
