// A fruit tree. Each bough is drawn at the height that the rules give it, with as many clusters of
// blossom as it has left, so a frosted tree is bare below and flowers above.
import shading {
  Rgb, Vec2, Vec3, direction, fract, mix, noise, rgb, saturate, sin, smoothstep, vec2, vec3,
}
import ../../rules/tree { Tree, Variety, bough_count, full_blossom }
import ../light { Light }
import ../picture { meters }
import ./brush { Brush }

pub table petal_color(variety: Variety) -> Rgb {
  :peach => rgb(1.0, 0.27, 0.42)
  :apple => rgb(1.0, 0.6, 0.66)
  :pear  => rgb(0.98, 0.93, 0.72)
}

const bark = rgb(0.085, 0.05, 0.04)
const withered = rgb(0.16, 0.085, 0.04)
const leaf_bud = rgb(0.2, 0.5, 0.06)
const ice = rgb(0.2, 0.85, 1.7)
const clusters_per_bough = 9

// A crown's outline is measured in this many directions.
const string_sides = 64

// Lengths are in meters, and `alive` has each bough's share of living blossom. `bare` is the color
// of a cluster that has none.
pub data FruitTree { lowest: F32, spacing: F32, spread: F32, alive: Vec3, petals: Rgb, bare: Rgb }

pub fn FruitTree.of(tree: Tree) -> FruitTree {
  FruitTree {
    lowest: meters(tree.height_of(0)),
    spacing: meters(tree.height_of(1) - tree.height_of(0)),
    spread: F32(tree.stature()) / 100.0,
    alive: vec3(shown(tree.blossom[0]), shown(tree.blossom[1]), shown(tree.blossom[2])),
    petals: petal_color(tree.variety),
    bare: if tree.is_dormant { leaf_bud } else { withered },
  }
}

// A bough with any life in it keeps one cluster, so each tree that's counted in bloom has flowers.
fn shown(blossom: Int) -> F32 {
  if blossom == 0 {
    0.0
  } else {
    mix(1.0 / F32(clusters_per_bough), 1.0, F32(blossom) / F32(full_blossom))
  }
}

// `fog` is the depth of the cold air around it.
pub fn FruitTree.paint(self, edit brush: Brush, seed: F32, fog: F32) {
  brush.light = brush.light.warmed()
  brush = swayed(brush, seed)
  brush.fill(@from_trunk(brush, seed), bark, 0.4)

  for level in 0..bough_count {
    bough = @bough(level, seed)
    if (brush.at.y - bough.tip.y).abs() > 0.65 { continue }

    // Blossom that's under the cold air shivers with blue light.
    shiver = if fog > bough.tip.y {
      0.8 + 0.2 * sin(brush.light.time * 6.0 + seed * 30.0)
    } else {
      F32(0)
    }

    bough.paint_branches(edit brush)
    bough.paint_blossom(edit brush, @petals.mix(ice, shiver), @bare, @spread)
  }
}

// How far the brush is from the trunk or the crown, which is negative within. The crown is what a
// string pulled tight round the boughs would enclose, so it takes in the gaps between them.
pub fn FruitTree.distance_to(self, upright: Brush, seed: F32) -> F32 {
  brush = swayed(upright, seed)

  // The string rests on the clusters of blossom, or on the branches' joints where those stick out.
  var clusters = List<Cluster>(), joints = List<Vec2>()
  for level in 0..bough_count {
    bough = @bough(level, seed)
    for number in 0..clusters_per_bough {
      clusters.push(bough.cluster(number, @spread, brush.light))
    }

    for side in [F32(-1), 1] {
      branch = bough.branch(side)
      for joint in [branch.root, branch.elbow, branch.end, branch.twig] { joints.push(joint) }
    }
  }

  // It's outside the string by as much as it's beyond them all, in any one direction.
  var from_crown = -F32.infinity()
  for turn in 0..string_sides {
    outward = direction(F32(turn) * 6.2832 / F32(string_sides))
    var beyond = F32.infinity()
    for joint in joints { beyond = min(beyond, (brush.at - joint).dot(outward)) }
    for cluster in clusters {
      beyond = min(beyond, (brush.at - cluster.center).dot(outward) - cluster.radius)
    }

    from_crown = max(from_crown, beyond)
  }

  min(from_crown, @from_trunk(brush, seed))
}

fn swayed(brush: Brush, seed: F32) -> Brush {
  lean = sin(brush.light.time * 0.9 + seed * 40.0) * brush.at.y * 0.012
  Brush { ..brush, at: brush.at + vec2(lean, 0) }
}

fn FruitTree.from_trunk(self, brush: Brush, seed: F32) -> F32 {
  top = vec2(seed * 0.2 - 0.1, @lowest + @spacing * 2.1)
  brush.from_limb(vec2(0, 0), top, 0.09 * @spread, 0.02)
}

// A bough has a branch on each side of the trunk, and `tip` is the end of the right one.
data Bough { tip: Vec2, alive: F32, seed: F32 }

// `twig` is the end of a twig that grows from the elbow.
data Branch { root: Vec2, elbow: Vec2, end: Vec2, twig: Vec2 }

data Cluster { center: Vec2, radius: F32, life: F32 }

fn FruitTree.bough(self, level: Int, seed: F32) -> Bough {
  Bough {
    tip: vec2((0.95 - F32(level * level) * 0.125) * @spread, @lowest + @spacing * F32(level)),
    alive: @alive.component(level),
    seed: seed + F32(level) * 0.37,
  }
}

fn Bough.branch(self, side: F32) -> Branch {
  rise = fract(@seed * 13.0 + side * 0.3) * 0.16
  elbow = vec2(@tip.x * 0.55 * side, @tip.y - 0.2 + rise)
  Branch {
    root: vec2(0, @tip.y - 0.38 + rise),
    elbow,
    end: vec2(@tip.x * side, @tip.y + 0.2 - rise),
    twig: elbow + vec2((rise - 0.1) * side, 0.33),
  }
}

fn Bough.cluster(self, number: Int, spread: F32, light: Light) -> Cluster {
  // Stepping by irrational fractions scatters the clusters without leaving gaps.
  scatter = (vec2(0.618, 0.764) * F32(number) + vec2(1, 5) * @seed).map(fract)
  life = saturate(@alive * F32(clusters_per_bough) - F32(clusters_per_bough - 1 - number))
  Cluster {
    center: vec2((scatter.x * 2.0 - 1.0) * @tip.x, @tip.y + (scatter.y - 0.45) * 0.34),
    radius: max(mix(0.05, mix(0.13, 0.3, light.bloom) * spread, life) * light.buds, 0.001),
    life,
  }
}

fn Bough.paint_branches(self, edit brush: Brush) {
  for side in [F32(-1), 1] {
    branch = @branch(side)
    inner = brush.from_limb(branch.root, branch.elbow, 0.045, 0.03)
    outer = brush.from_limb(branch.elbow, branch.end, 0.03, 0.012)
    twig = brush.from_limb(branch.elbow, branch.twig, 0.022, 0.01)
    brush.fill(min(inner, min(outer, twig)), bark, 0.4)
  }
}

fn Bough.paint_blossom(self, edit brush: Brush, color: Rgb, bare: Rgb, spread: F32) {
  florets = noise(brush.at * 11.0 + @seed * 80.0) * 0.6 + noise(brush.at * 23.0) * 0.4 - 0.5
  roughness = florets * mix(1.2, 0.7, brush.light.bloom)
  for number in 0..clusters_per_bough {
    cluster = @cluster(number, spread, brush.light)
    brush.ball(cluster.center, cluster.radius, bare.mix(color, cluster.life), roughness)
  }
}
