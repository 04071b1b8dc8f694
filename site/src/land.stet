// The sunlit hills under the bows. They're on a canvas of their own, and never touch the sky's.
import browser
import math { tau }
import random { Rng }
import extra/perlin { Noise }
import ./arcs { height, width }
import ./canvas

// `top` is a ridge's mean height on the canvas, and `relief` is how far it strays from that.
data Ridge { top: F64, relief: F64, crest: Text, foot: Text, trees: Int, tree_size: F64 }

const ridges: List<Ridge> = [
  Ridge { top: 506.0, relief: 30.0, crest: "#7d8794", foot: "#a8a496", trees: 0, tree_size: 0.0 },
  Ridge { top: 522.0, relief: 22.0, crest: "#66766f", foot: "#8f9472", trees: 90, tree_size: 2.2 },
  Ridge { top: 540.0, relief: 22.0, crest: "#b4ab55", foot: "#5d7040", trees: 36, tree_size: 4.0 },
  Ridge { top: 566.0, relief: 24.0, crest: "#55692f", foot: "#1b2a1c", trees: 9, tree_size: 8.0 },
]

pub view Land(storm: Int) {
  <canvas
    class="land"
    width={width}
    height={height}
    on.mount={await canvas.keep_painted(element, pen => paint(pen, storm))}
  ></canvas>
}

fn paint(pen: CanvasRenderingContext2D, storm: Int) {
  var rng = random.new(storm)
  for ridge in ridges {
    outline = Noise { grid_spacing: 520.0, seed: rng.next(), octaves: 4, gain: 0.42 }
    plant_trees(pen, ridge, outline, edit rng)
    fill_ridge(pen, ridge, outline)
  }
}

fn Ridge.y_at(self, outline: Noise, x: F64) -> F64 { @top + @relief * outline.sample(x, 0.5) }

fn fill_ridge(pen: CanvasRenderingContext2D, ridge: Ridge, outline: Noise) {
  slope = pen.create_linear_gradient(0, ridge.top - 12.0, 0, ridge.top + 26.0)
  slope.add_color_stop(0, ridge.crest)
  slope.add_color_stop(1, ridge.foot)
  pen.fill_style = slope
  pen.begin_path()
  pen.move_to(0, height)
  for x in 0..=width by 4 { pen.line_to(x, ridge.y_at(outline, F64(x))) }
  pen.line_to(width, height)
  pen.fill()
}

// Trees stand in three copses along each ridge.
fn plant_trees(pen: CanvasRenderingContext2D, ridge: Ridge, outline: Noise, edit rng: Rng) {
  copses = List.filled_by(3, i => (F64(i) + rng.float()) * F64(width) / 3.0)
  for tree in 0..ridge.trees {
    x = copses[tree % 3] + 34.0 * rng.normal()
    size = ridge.tree_size * (0.7 + 0.6 * rng.float())
    draw_tree(pen, x, ridge.y_at(outline, x), size, edit rng)
  }
}

fn draw_tree(pen: CanvasRenderingContext2D, x: F64, ground: F64, size: F64, edit rng: Rng) {
  // Smaller trees are further away, and paler in the haze.
  lightness = 36.0 - 2.2 * size
  pen.fill_style = "hsl(90 14% {lightness - 6.0}%)"
  pen.fill_rect(x - 0.1 * size, ground - size, 0.2 * size, 1.4 * size)
  for leaf in 0..18 {
    (across, up) = (rng.float() - 0.5, rng.float())
    pen.fill_style = "hsl({125 - 2 * leaf} {10.0 + 2.6 * size}% {lightness + 0.5 * F64(leaf)}%)"
    pen.begin_path()
    pen.arc(x + size * across * (2.0 - up), ground - size * (0.6 + 1.3 * up), 0.42 * size, 0, tau)
    pen.fill()
  }
}
