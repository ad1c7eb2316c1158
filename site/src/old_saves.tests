// What earlier versions of the page saved.
import test_tabs { css, wait }
import ./helpers {
  advice, brightness, captions, crack, fire_bowl, follow, go_to, half_finished, kiln_bowls,
  kiln_captions, open_game, tally, title, wait_for_kiln, way_for, west,
}

with test_tabs

// This is from before the kiln, once First Frost was finished and Rapids had one crack.
const rapids_try =
  "gTQHoQJBL8RpoQLtnGrhGLfBpnWCi634suIAAAAAAIBRwOIAAAAAAAAAAIKLrfiy4gAAAAAAgFHA4gAAAAAAAAAA"

// The points of the piece's two cracks, each as x:y.
const frost_cracks = [
  """
    -812:0 -793:0 -783:0 -773:1 -763:3 -753:5 -753:5 -743:7 -733:9 -723:10 -713:9 -703:9 -693:7
    -683:5 -683:4 -673:2 -663:2 -653:2 -643:1 -633:0 -623:-1 -613:-2 -603:-3 -593:-4 -585:-5
    -583:-5 -573:-6 -563:-7 -553:-7 -543:-6 -535:-5 -533:-4 -523:-2 -513:-2 -503:-1 -493:2 -483:4
    -478:5 -473:6 -463:6 -453:6 -443:6 -433:6 -423:6 -413:5 -410:5 -403:5 -393:5 -383:4 -373:4
    -363:1 -353:-2 -343:-2 -333:0 -323:0 -313:-2 -303:-4 -298:-5 -293:-7 -283:-9 -273:-10 -263:-10
    -253:-9 -243:-8 -233:-7 -223:-6 -218:-5 -213:-3 -203:-1 -193:1 -183:3 -175:5 -173:5 -163:5
    -153:5 -143:6 -133:7 -123:8 -113:8 -103:9 -93:7 -83:6 -78:5 -73:4 -63:2 -53:0 -43:-1 -33:-1
    -23:-1 -13:-3 -3:-4 7:-4 17:-5 28:-5 28:-5 38:-7 48:-8 58:-6 60:-5 68:-2 78:0 88:1 98:1 108:2
    118:2 128:3 138:5 138:5 148:7 158:6 165:5 168:4 178:4 188:5 188:5 198:7 208:5 210:4 218:2
    228:-1 238:-3 245:-5 248:-6 258:-6 268:-7 278:-7 288:-6 293:-5 298:-4 308:-4 318:-4 328:-4
    338:-4 348:-4 358:-2 368:0 378:3 388:5 388:5 398:8 408:9 418:9 428:9 438:9 448:10 458:8 468:5
    468:5 478:3 488:3 498:3 508:2 518:-1 528:-3 538:-5 538:-5 548:-8 558:-9 568:-9 578:-9 588:-8
    598:-8 608:-6 615:-5 618:-4 628:-2 638:0 648:1 658:2 668:2 678:2 688:4 693:5 698:6 708:8 718:9
    728:10 738:10 748:10 758:8 768:6 778:5 778:5 788:3 812:2
    """,
  """
    -3:-4 -2:6 -2:16 -4:26 -5:34 -6:36 -8:46 -7:56 -6:66 -6:76 -8:86 -10:96 -9:106 -7:116 -6:126
    -5:131 -4:136 -2:146 -3:156 -4:166 -4:176 -2:186 -1:196 2:206 4:216 6:221 6:226 6:236 7:246
    6:256 5:264 5:266 3:276 1:286 -1:296 0:306 0:316 0:326 -2:336 -4:346 -5:354 -6:356 -9:366
    -10:376 -9:386 -9:396 -8:406 -7:416 -5:426 -5:426 -2:436 0:446 2:456 3:466 5:476 5:479 7:486
    9:496 7:506 5:516 5:516 4:526 4:536 5:546 2:556 0:566 -2:576 -3:586 -5:596 -4:606 -4:616
    -4:626 -5:631 -6:636 -7:646 -7:656 -8:666 -7:676 -5:686 -5:691 -4:696 -4:706 -4:716 -4:726
    -3:736 -3:746 -1:756 0:766 2:776 3:786 5:812
    """,
]

fn old_shelf(bowl_json: Str, lines: [Str]) -> Text {
  cracks = lines.map(points => {
    pairs = points.replace("\n", " ").replace(":", `,"y":`).replace(" ", `},{"x":`)
    `[{"x":` + pairs + `}]`
  })

  `{"pieces":[{"bowl":` + bowl_json + `,"cracks":[` + cracks.join(",") + `]}]}`
}

test "what was saved before the kiln still opens" {
  set_time_limit(2m)
  played = open_game()
  go_to(played, :rapids)
  crack(played, west)

  tab = open_game(browser: "old")
  tab.store(:local, "shelf", old_shelf(`"first_frost"`, frost_cracks))
  tab.store(:local, "last_bowl", `"rapids"`)
  tab.store(:local, "try/first_frost", "gTQHYA==")
  tab.store(:local, "try/rapids", rapids_try)
  tab.reload()
  expect title(tab) == "Rapids" and tally(tab) == ["0 of 6", "1 (5 is flawless)"]
  expect advice(tab) == advice(played) and captions(tab)[0] == "flawless"
  expect kiln_bowls(tab) == [] and tab.count(css(".kiln-shelf .vacant")) == 12

  wait(6s)
  for x in [-76.0, -60.0, -45.0] {
    for y in [-3.0, -0.5, 0.0, 0.5, 3.0] {
      expect (brightness(tab, x, y) - brightness(played, x, y)).abs() <= 2
    }
  }
}

// This is from when Easy 7 was finished and Hard 41 had three cracks, both by Show me's way.
const hard_41_try = """
  gTQHowJBL8RpoQLtnGrhGQ8CwaZ1gout+LLiAQAAAACAS0DiJ3ZiJwAAOsCCi634suLsxE7s/39DwOKe2In9/39QwKEC7Zxq
  4RnwAcGmdYKLrfiy4gIAAAAAACTA4hQ7sRMAgElAgout+LLiKnZiJwAAOkDi7MRO7P//QMChAu2cauEZWwHBpnWCi634suJP
  7MT+/39TwOKwEzux//8hwIKLrfiy4rxO7MT+/w/A4v7//////zhA
  """

const easy_7_cracks = [
  """
    -698:-415 -684:-406 -681:-405 -675:-401 -665:-393 -665:-393 -656:-384 -654:-382 -643:-375
    -641:-374 -633:-371 -624:-367 -617:-364 -614:-364 -605:-360 -595:-359 -584:-358 -574:-357
    -564:-357 -554:-357 -544:-355 -544:-354 -534:-351 -525:-349 -515:-348 -505:-346 -495:-346
    -484:-346 -474:-345 -469:-345 -464:-344 -454:-343 -445:-340 -433:-335 -431:-334 -424:-331
    -414:-327 -407:-324 -405:-323 -393:-320 -383:-317 -376:-315 -374:-314 -364:-310 -355:-307
    -348:-304 -343:-302 -334:-298 -324:-295 -322:-295 -314:-293 -305:-291 -295:-289 -285:-288
    -275:-287 -265:-286 -257:-285 -255:-284 -245:-282 -233:-281 -225:-281 -215:-280 -205:-279
    -195:-277 -183:-275 -183:-275 -173:-272 -163:-269 -154:-265 -152:-264 -145:-261 -133:-257
    -126:-255 -123:-254 -114:-251 -105:-246 -102:-245 -93:-240 -83:-238 -73:-238 -63:-236 -61:-235
    -54:-232 -45:-228 -35:-226 -24:-226 -14:-226 -12:-225 -5:-222 7:-218 18:-219 26:-221 36:-221
    46:-218 55:-215 55:-215 65:-214 75:-214 85:-213 97:-209 107:-205 109:-204 116:-202 126:-198
    135:-195 138:-195 147:-192 157:-190 166:-186 169:-185 176:-181 185:-179 197:-176 202:-174
    207:-173 216:-169 226:-166 236:-165 239:-165 246:-164 256:-163 266:-161 276:-159 285:-157
    293:-155 297:-153 307:-152 315:-152 325:-151 335:-150 345:-148 355:-147 365:-147 375:-146
    380:-145 387:-143 397:-140 406:-136 409:-135 416:-131 427:-127 434:-124 437:-124 446:-121
    456:-117 463:-115 465:-114 477:-108 484:-104 486:-103 495:-98 505:-97 517:-95 523:-95 525:-95
    535:-94 545:-94 556:-94 566:-94 576:-92 586:-90 595:-88 606:-88 616:-88 626:-86 628:-85
    635:-83 647:-79 657:-76 659:-75 666:-72 676:-69 685:-66 688:-65 697:-61 706:-58 716:-55
    716:-54 726:-52 735:-50 747:-46 752:-44 757:-42 766:-39 776:-36 781:-35 785:-33 811:-33
    """,
  """
    297:-153 295:-144 295:-141 293:-134 289:-124 285:-115 283:-113 279:-104 275:-94 274:-92
    271:-85 269:-73 267:-63 265:-53 265:-50 263:-43 262:-33 260:-23 259:-13 259:-3 260:8 261:15
    259:25 255:37 255:40 254:47 254:57 254:68 250:77 246:86 244:91 243:96 240:105 236:117 235:125
    234:127 233:137 230:147 226:156 224:161 223:166 219:175 215:187 215:189 213:197 211:207
    208:216 205:223 203:225 199:237 200:248 201:255 200:266 198:275 196:285 195:293 195:295
    193:305 193:315 192:325 192:336 189:345 186:357 185:362 184:367 183:377 182:387 178:396
    175:403 174:406 170:415 165:427 164:427 160:436 156:445 154:447 150:457 147:466 144:473
    144:476 142:486 140:496 139:506 139:516 139:526 137:536 135:543 134:545 132:555 133:566
    134:576 132:586 130:596 127:605 125:615 125:618 123:627 121:637 120:647 118:657 116:667
    115:672 114:677 110:686 105:695 104:698 101:707 97:716 95:721 94:726 92:736 91:746 88:755
    84:765 83:767 81:777 79:787 79:808
    """,
  """
    184:367 175:365 175:365 165:363 153:358 146:355 144:354 134:350 124:349 114:348 104:346 97:345
    94:344 84:343 74:343 64:343 54:342 44:341 34:340 24:340 14:341 4:340 -6:339 -16:338 -26:340
    -36:342 -46:342 -56:342 -66:341 -76:339 -86:337 -96:335 -96:335 -106:333 -115:331 -125:326
    -128:325 -137:320 -147:318 -157:317 -167:316 -177:316 -187:316 -197:317 -207:317 -217:317
    -227:316 -237:316 -247:315 -257:315 -257:315 -267:315 -270:315 -277:315 -287:316 -297:317
    -305:319 -315:320 -325:322 -335:324 -345:322 -355:319 -367:315 -370:315 -377:313 -387:311
    -397:310 -407:309 -417:308 -427:306 -432:305 -437:304 -447:301 -456:298 -466:296 -476:296
    -486:297 -497:298 -507:300 -517:300 -527:299 -537:297 -547:300 -557:303 -567:303 -577:302
    -587:300 -597:302 -607:304 -612:305 -617:305 -617:305 -627:303 -637:302 -647:300 -657:297
    -667:295 -667:295 -677:293 -687:291 -697:290 -706:290 -716:287 -724:284 -726:283 -736:279
    -761:284
    """,
  """
    36:-221 37:-226 39:-236 42:-246 45:-252 48:-257 53:-266 55:-270 58:-277 62:-286 65:-296
    65:-296 68:-305 72:-317 74:-327 75:-332 77:-337 77:-347 77:-358 76:-366 80:-375 84:-387
    85:-389 85:-397 85:-408 85:-416 90:-427 94:-437 96:-441 98:-446 104:-457 105:-459 109:-466
    115:-477 116:-479 120:-486 125:-497 125:-497 130:-506 133:-515 135:-520 138:-527 143:-536
    145:-540 149:-546 155:-557 156:-557 163:-565 166:-569 169:-576 173:-585 175:-592 176:-597
    176:-606 176:-616 179:-626 185:-637 186:-639 189:-646 189:-657 189:-665 191:-675 194:-687
    196:-692 198:-697 203:-705 206:-710 210:-716 214:-725 215:-730 218:-737 221:-747 225:-756
    225:-758 234:-778
    """,
]

fn kiln_saves() -> List<(Text, Text)> {
  easy_7 = `{"kiln":{"label":{"grade":"easy","number":7},"order":1}}`
  [
    ("kiln/easy-7/1", "1"),
    ("kiln/hard-41/0", "2"),
    ("kiln_pieces", old_shelf(easy_7, easy_7_cracks)),
    ("last_bowl", `{"kiln":{"label":{"grade":"hard","number":41},"order":0}}`),
    ("try/easy-7", "gTQHYA=="),
    ("try/hard-41", hard_41_try.replace("\n", "")),
  ]
}

test "a kiln bowl's piece and another's try still open, and the try can be finished flawlessly" {
  set_time_limit(3m)
  tab = open_game(is_calm: true)
  for (key, text) in kiln_saves() { tab.store(:local, key, text) }
  tab.reload()
  wait_for_kiln(tab)
  expect title(tab) == "Hard 41" and tally(tab) == ["1 of 11", "3 (10 is flawless)"]
  expect kiln_bowls(tab) == ["Hard 41", "Easy 7"] and half_finished(tab) == ["Hard 41: 3 cracks"]
  expect kiln_captions(tab) == ["11 flowers", "flawless"]
  follow(tab, way_for("hard-41")[3..])
  expect advice(tab).starts_with("Flawless!") and kiln_captions(tab) == ["flawless", "flawless"]
}

test "the same play on kiln bowls still saves the same text" {
  set_time_limit(3m)
  tab = open_game(is_calm: true)
  fire_bowl(tab, :easy, 7)
  follow(tab, way_for("easy-7"))
  fire_bowl(tab, :hard, 41)
  follow(tab, way_for("hard-41")[..3])
  expect tab.stored_keys(:local).sorted() == kiln_saves().map(it => it.0)
  for (key, text) in kiln_saves() { expect tab.stored(:local, key) == text }
}
