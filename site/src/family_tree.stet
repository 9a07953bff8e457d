// Draws a challenge's family tree, with the points that have passed along each branch.
import browser
import router
import extra/tree_view
import extra/viewers/trees
import extra/zoomable { Zoom, Zoomable }
import ../../share/family { Family }
import ../../src/board { Board, Card }
import ./recipe_links { recipe_address }
import ./swatch { SwatchShapes }
import ./tree_layout { Spot, card_height, card_width }

const margin = 20

// The smallest that a card is drawn when the tree opens, as a share of its full size.
const readable = 0.9

pub view FamilyTree(contest: Board) {
  live spots = tree_layout.arrange(Family(contest.cards.filter_map(card => card.parent)))
  live width = (@spots.map(spot => spot.x).max() else 0) + card_width + 2 * margin
  live height = (@spots.map(spot => spot.y).max() else 0) + card_height + 2 * margin
  live most_passed = contest.cards.map(card => card.points.passed_up).max() else 0

  var zoom = Zoom.new()

  // A tree that would be too small to read if it were shown whole opens at its starting recipe,
  // which is halfway down its left edge.
  fn open_in(frame: HTMLElement) {
    box = frame.get_bounding_client_rect()
    whole = min(box.width / F64(@width), box.height / F64(@height))
    if not 0.0 < whole < readable { return }
    across = box.width / 2.0 / (readable * F64(@width))
    @zoom = Zoom.new(readable / whole, x: min(across, 0.5))
  }

  fn look_at(spot: Spot) {
    if @zoom.scale <= 1.0 { return }
    (x, y) = (margin + spot.x + card_width / 2, margin + spot.y + card_height / 2)
    @zoom = Zoom.new(@zoom.scale, F64(x) / F64(@width), F64(y) / F64(@height))
  }

  // However large the tree is, a phone can zoom in until one card fills it.
  <div
    class="drawing"
    style.--width="{@width}"
    style.--height="{@height}"
    on.mount={open_in(element)}
  >
    <Zoomable
      label="The recipes' family tree"
      fills={true}
      zoom={edit @zoom}
      most={max(2.0, max(F64(@width), F64(@height)) / F64(card_width))}
    >
      <svg id="tree" viewBox="{-margin} {-margin} {@width} {@height}">
        for card in contest.cards if card.parent is some(parent) {
          <Branch
            from={@spots[parent]}
            to={@spots[card.number]}
            points={card.points.passed_up}
            most={@most_passed}
          />
        }
        for card in contest.cards {
          <Node
            id={contest.id}
            card={card}
            spot={@spots[card.number]}
            on.reach={look_at(@spots[card.number])}
          />
        }
      </svg>
    </Zoomable>
  </div>
  <p class="muted">
    if contest.cards.size == 1 {
      if contest.cards[0].withdrawal is none {
        "So far there's only the starting recipe. Each remix will add a branch."
      } else {
        "The starting recipe has been withdrawn, so there's nothing to remix."
      }
    } else {
      if @zoom.scale > 1.0 {
        <span class="screen-only">"Drag the tree to see the rest. "</span>
      }
      "Open a recipe to mix it, report on it or remix it. Yours are outlined. "
      "The number on a branch is the points that have passed up it."
    }
  </p>
  <div class="narrow-only"><Outline contest={contest}/></div>
}

// The more points a branch has carried, the thicker it is.
view Branch(from: Spot, to: Spot, points: Int, most: Int) {
  (x, y, end_y) = (from.x + card_width, from.y + card_height / 2, to.y + card_height / 2)

  <g class="branch" class.carries={points > 0}>
    <path
      d="M{x} {y} C{x + 26} {y} {x + 6} {end_y} {x + 36} {end_y} H{to.x}"
      stroke-width={2 + 5 * points / max(most, 1)}
    />
    if points > 0 { <text x={to.x - 4} y={end_y - 8}>"{points}"</text> }
  </g>
}

// `on.reach` hears that the Tab key has come to it, since it may be outside the frame.
view Node(id: Str, card: Card, spot: Spot, on.reach) {
  <g
    class="node"
    class.mine={card.is_mine}
    class.withdrawn={card.withdrawal is not none}
    transform="translate({spot.x} {spot.y})"
  >
    <rect class="face" width={card_width} height={card_height} rx="10"/>
    <g transform="translate(8 10) scale(.8)"><SwatchShapes promise={card.promise}/></g>
    <foreignObject width={card_width} height={card_height}>
      <a
        href={recipe_address(id, card.number)}
        draggable="false"
        on.keyup={if event.key == "Tab" { on.reach() }}
        data-tip="{card.change}. {card.promise.effect}"
      >
        <strong>{card.promise.name}</strong>
        <span>
          if card.withdrawal is not none { "Withdrawn · " } {card.change}
        </span>
        <span class="foot">
          <span>{card.author}</span><b>"{card.points.kept.with_commas()} kept"</b>
        </span>
      </a>
    </foreignObject>
  </g>
}

// The same tree as a list, which is easier to read on a phone.
view Outline(contest: Board) {
  live outline = trees.from_records(
    contest.cards,
    card => trees.Item {
      id: "{card.number}",
      label: card.promise.name,
      detail: "{card.points.kept.with_commas()} kept",
      starts_open: true,
    },
    card => card.parent.map(parent => "{parent}"),
  )
  live tree = tree_view.tree(
    @outline,
    selects_branches: true,
    on.select: router.push("/challenges/{contest.id}/recipes/{value}"),
  )

  <tree_view.Rows tree={@tree} label="The family tree as a list"/>
}
