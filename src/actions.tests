// Edits for tests to draw at random. They have few names and numbers, so that they often overlap.
import ./album { Album, Command }
import ./people { Partner }
import ./picture { Picture }
import ./samples { sample, Shot }
import ./selection { Opinion, Side }
import ./templates

pub type Name = a | b | c | d | e | f | g
pub type SmallNumber = Int where 1 <= it <= 4

pub type Action =
  | add(Name, Shot, Bool)
  | mark(Name, Shot)
  | mark_again(Name)
  | remove(Name)
  | choose(Name)
  | drop(Name)
  | move(Name, Side, Name)
  | judge(Name, Partner, Opinion)
  | design(Name, Name?, Name?, SmallNumber)
  | release(Name)
  | sort(Bool, Bool?)
  | limit(SmallNumber)
  | approve(Partner, SmallNumber)
  | both_approve(SmallNumber)
  | withdraw(Partner, SmallNumber)

pub fn commands_for(action: Action, album: Album) -> List<Command> {
  match action {
    :add(name, shot, outfit) => [:select(:add(sample(name.name, shot, "{outfit}")))]
    :mark(name, shot) => [:select(:mark(name.name, sample(name.name, shot).faces))]
    :mark_again(name) => {
      faces = album.selection.cards.get(name.name)?.picture.faces else []
      [:select(:mark(name.name, faces.reversed() + faces.first_items(1)))]
    }
    :remove(name) => [:select(:remove(name.name))]
    :choose(name) => [:select(:choose([name.name]))]
    :drop(name) => [:select(:drop(name.name))]
    :move(name, side, neighbor) => [:select(:move(name.name, side, neighbor.name))]
    :judge(name, partner, opinion) => [:select(:judge(name.name, partner, opinion))]
    :design(first, second, third, choice) => {
      names = [some(first), second, third].filter_map(name => "{(try name).name}")
      [design_command(album, names, choice)]
    }
    :release(name) => [:select(:release(name.name))]
    :sort(first, second) => [:select(:sort([some(first), second].filter_map(each => "{try each}")))]
    :limit(limit) => [:limit(limit)]
    :approve(partner, number) => [approval(album, partner, number)]
    :both_approve(number) => Partner.all.map(partner => approval(album, partner, number))
    :withdraw(partner, number) => [:withdraw(partner, number)]
  }
}

// Picks one of the templates that hold the pictures, if there are any.
pub fn design_command(album: Album, names: [Text], choice: Int) -> Command {
  fitting = templates.holding(names.filter_map(name => album.selection.cards.get(name)?.picture))
  :select(:design(if fitting.is_empty() { "bleed" } else { fitting[choice % fitting.size] }, names))
}

fn approval(album: Album, partner: Partner, number: Int) -> Command {
  :approve(partner, number, album.spreads.get(number - 1)?.version else 0)
}

// A picture for each name. Its shot comes with one of the two outfits that a sort can name.
pub fn pictures_for(shots: [(Shot, Bool)]) -> List<Picture> {
  List.filled_by(Name.all.size, at => sample(Name.all[at].name, shots[at].0, "{shots[at].1}"))
}

pub fn opening_actions(shots: [Shot]) -> List<Action> {
  var actions: List<Action> = [:limit(4)]
  for at, name in Name.all {
    actions.extend([:add(name, shots.get(at) else Shot.landscape, at < 4), :choose(name)])
  }

  actions
}
