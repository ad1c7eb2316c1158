// A picture of a finished bowl, to download.
import browser
import ./collection { Piece }
import ./paint/camera { Camera, display_tilt }
import ./paint/drawing { Pen, wipe }
import ./paint/showpiece { Showing, paint_showpiece }

const size = 1600

pub action save(piece: Piece) {
  skip if running

  canvas = document.create_element("canvas")
  canvas.width = size
  canvas.height = size
  pen = canvas.get_context("2d") else return
  paint(pen, piece)
  picture = await canvas.blob("image/png") else return
  Files.download(File([picture], "{piece.bowl.title()}.png", type: "image/png"))
}

fn paint(pen: Pen, piece: Piece) {
  // The picture is of the whole piece, fully gilded.
  claim paint_showpiece called
  claim before paint_showpiece(_, bowl, lines, showing) {
    bowl == piece.bowl and showing.gilded == 1.0 and identical(lines, piece.lines()[..])
  }

  wipe(pen)
  backdrop = pen.create_radial_gradient(0, -10, 20, 0, 0, 130)
  backdrop.add_color_stop(0, "#453b33")
  backdrop.add_color_stop(1, "#110f0e")
  pen.fill_style = backdrop
  pen.fill_rect(-90, -90, 180, 180)

  pen.fill_style = "#e6bf6a"
  pen.font = "5.5px Palatino, Georgia, serif"
  pen.text_align = :center
  pen.fill_text("{piece.bowl.title()}, in {piece.crack_count()} cracks", 0, 79)

  pen.translate(0, -6)
  pen.scale(0.9, 0.9)
  paint_showpiece(pen, piece.bowl, piece.lines(), Showing { camera: Camera { tilt: display_tilt } })
}
