// What the page saved before it had a kiln, once First Frost was finished and Rapids had one crack.
import test_tabs { css, wait }
import ./helpers { advice, brightness, captions, crack, go_to, kiln_bowls, open_game, tally, title }

with test_tabs

const rapids_try =
  "gTQHoQJBL8RpoQLtnGrhGLfBpnWCi634suIAAAAAAIBRwOIAAAAAAAAAAIKLrfiy4gAAAAAAgFHA4gAAAAAAAAAA"

// The points of the piece's two cracks, each as x:y.
const frost_cracks = [
  """
    -812:0 -793:0 -783:0 -773:1 -763:3 -753:5 -753:5 -743:7 -733:9 -723:10 -713:9 -703:9 -693:7
    -683:5 -683:4 -673:2 -663:2 -653:2 -643:1 -633:0 -623:-1 -613:-2 -603:-3 -593:-4 -585:-5
    -583:-5 -573:-6 -563:-7 -553:-7 -543:-6 -535:-5 -533:-4 -523:-2 -513:-2 -503:-1 -493:2 -483:4
    -478:5 -473:6 -463:6 -453:6 -443:6 -433:6 -423:6 -413:5 -410:5 -403:5 -393:5 -383:4 -373:4
    -363:1 -353:-2 -343:-2 -333:0 -323:0 -313:-2 -303:-4 -298:-5 -293:-7 -283:-9 -273:-10 -263:-10
    -253:-9 -243:-8 -233:-7 -223:-6 -218:-5 -213:-3 -203:-1 -193:1 -183:3 -175:5 -173:5 -163:5
    -153:5 -143:6 -133:7 -123:8 -113:8 -103:9 -93:7 -83:6 -78:5 -73:4 -63:2 -53:0 -43:-1 -33:-1
    -23:-1 -13:-3 -3:-4 7:-4 17:-5 28:-5 28:-5 38:-7 48:-8 58:-6 60:-5 68:-2 78:0 88:1 98:1 108:2
    118:2 128:3 138:5 138:5 148:7 158:6 165:5 168:4 178:4 188:5 188:5 198:7 208:5 210:4 218:2
    228:-1 238:-3 245:-5 248:-6 258:-6 268:-7 278:-7 288:-6 293:-5 298:-4 308:-4 318:-4 328:-4
    338:-4 348:-4 358:-2 368:0 378:3 388:5 388:5 398:8 408:9 418:9 428:9 438:9 448:10 458:8 468:5
    468:5 478:3 488:3 498:3 508:2 518:-1 528:-3 538:-5 538:-5 548:-8 558:-9 568:-9 578:-9 588:-8
    598:-8 608:-6 615:-5 618:-4 628:-2 638:0 648:1 658:2 668:2 678:2 688:4 693:5 698:6 708:8 718:9
    728:10 738:10 748:10 758:8 768:6 778:5 778:5 788:3 812:2
    """,
  """
    -3:-4 -2:6 -2:16 -4:26 -5:34 -6:36 -8:46 -7:56 -6:66 -6:76 -8:86 -10:96 -9:106 -7:116 -6:126
    -5:131 -4:136 -2:146 -3:156 -4:166 -4:176 -2:186 -1:196 2:206 4:216 6:221 6:226 6:236 7:246
    6:256 5:264 5:266 3:276 1:286 -1:296 0:306 0:316 0:326 -2:336 -4:346 -5:354 -6:356 -9:366
    -10:376 -9:386 -9:396 -8:406 -7:416 -5:426 -5:426 -2:436 0:446 2:456 3:466 5:476 5:479 7:486
    9:496 7:506 5:516 5:516 4:526 4:536 5:546 2:556 0:566 -2:576 -3:586 -5:596 -4:606 -4:616
    -4:626 -5:631 -6:636 -7:646 -7:656 -8:666 -7:676 -5:686 -5:691 -4:696 -4:706 -4:716 -4:726
    -3:736 -3:746 -1:756 0:766 2:776 3:786 5:812
    """,
]

fn old_shelf() -> Text {
  cracks = frost_cracks.map(points => {
    pairs = points.replace("\n", " ").replace(":", `,"y":`).replace(" ", `},{"x":`)
    `[{"x":` + pairs + `}]`
  })

  `{"pieces":[{"bowl":"first_frost","cracks":[` + cracks.join(",") + `]}]}`
}

test "what was saved before the kiln still opens" {
  set_time_limit(2m)
  played = open_game()
  go_to(played, :rapids)
  crack(played, -70.0, 0.0)

  tab = open_game(browser: "old")
  tab.store(:local, "shelf", old_shelf())
  tab.store(:local, "last_bowl", `"rapids"`)
  tab.store(:local, "try/first_frost", "gTQHYA==")
  tab.store(:local, "try/rapids", rapids_try)
  tab.reload()
  expect title(tab) == "Rapids" and tally(tab) == ["0 of 6", "1 (5 is flawless)"]
  expect advice(tab) == advice(played) and captions(tab)[0] == "flawless"
  expect kiln_bowls(tab) == [] and tab.count(css(".kiln-shelf .vacant")) == 12

  wait(6s)
  for x in [-76.0, -60.0, -45.0] {
    for y in [-3.0, -0.5, 0.0, 0.5, 3.0] {
      expect (brightness(tab, x, y) - brightness(played, x, y)).abs() <= 2
    }
  }
}
