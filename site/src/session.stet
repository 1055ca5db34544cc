// One person's visit: the world, their hand in it, and how it's laid out in their window.
import shading { Vec2 }
import ./hand { Hand }
import ./layout { Layout }
import ./slicer { Slicer }
import ./weather { Season }
import ./world { World }
import ./yard { Yard }

// What the page can ask for. Places are in CSS pixels.
pub type Request = point(Vec2) | press(Vec2) | release | begin(Season)

pub type Session {
  pub readonly world: World,
  pub readonly hand: Hand = Hand(),
  pub readonly slicer: Slicer = Slicer(),
  pub window: Vec2,
}

pub fn Session.new(window: Vec2, seed: Int) -> Session {
  Session { world: World(Yard.shaped_for(window.x / window.y), seed), window }
}

pub fn Session.layout(self) -> Layout { Layout { window: @window, yard: @world.yard } }

pub fn Session.handle(edit self, request: Request) {
  match request {
    :point(at) => @point(at)
    :press(at) => @press(at)
    :release => @hand.release()
    :begin(season) => @world.begin(season)
  }
}

fn Session.point(edit self, at: Vec2) { @hand.at = @layout().to_yard(at) }

fn Session.press(edit self, at: Vec2) {
  @point(at)
  @hand.press(edit @world)
}

pub fn Session.step(edit self) {
  @hand.step(edit @world)
  @world.step()
  @slicer.step(@world, @hand.held)
}
