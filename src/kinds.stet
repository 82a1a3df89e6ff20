// The kinds of time that a member can record.
import json { Json }

pub type Kind = client | internal | on_call | leave
pub Kind is Json

// One value for each kind of time.
pub data PerKind<T> { client: T, internal: T, on_call: T, leave: T }
pub PerKind<T: Json> is Json

pub fn PerKind.of<T: Plain>(self, kind: Kind) -> T {
  match kind {
    :client => @client
    :internal => @internal
    :on_call => @on_call
    :leave => @leave
  }
}

pub fn PerKind.set<T: Plain>(edit self, kind: Kind, value: T) {
  match kind {
    :client => @client = value
    :internal => @internal = value
    :on_call => @on_call = value
    :leave => @leave = value
  }
}

pub fn each_being<T: Plain>(value: T) -> PerKind<T> {
  PerKind { client: value, internal: value, on_call: value, leave: value }
}
