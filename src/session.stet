// What the server knows about one connection, and the rules for changing it. Nothing here waits.
import ./orbit { Orbit }
import ./reply { Refusal, Reply }
import ./request { Command, Request }
import ./station { Station }
import ./view { View }

const max_names = 256  // of each kind

pub type Session { satellites: Map<Text, Orbit> = Map(), stations: Map<Text, Station> = Map() }

pub fn Session.new() -> Session { Session {} }

pub fn Session.handle(edit self, take request: Request) -> Reply {
  match take request {
    :command(name, command) => @run(name, command) catch refusal { :refused(name, refusal) }
    :refused(name, refusal) => :refused(name, refusal)
  }
}

fn Session.run(edit self, name: Str, take command: Command) -> Reply {
  match take command {
    :satellite(orbit) => {
      put_within_quota(edit @satellites, name, orbit, "satellites")
      :defined(name)
    }
    :station(station) => {
      put_within_quota(edit @stations, name, station, "stations")
      :defined(name)
    }
    :point(satellite, station, at, hertz) => {
      :pointing(name, @view_of(satellite, station).pointing(at, hertz))
    }
  }
}

fn Session.view_of(self, satellite_name: Str, station_name: Str) -> View {
  orbit = @satellites.get(satellite_name) else fail undefined(:unknown_satellite, satellite_name)
  station = @stations.get(station_name) else fail undefined(:unknown_station, station_name)
  View { orbit, station }
}

fn undefined(code: reply.Code, name: Str) -> Refusal {
  Refusal { code, detail: "{name} hasn't been described on this connection" }
}

fn put_within_quota<T>(edit named: Map<Text, T>, name: Str, take value: T, kind: Str) {
  if named.size >= max_names and not named.has(name) {
    fail Refusal { code: :too_many, detail: "a connection may have {max_names} {kind}" }
  }

  named[name] = value
}
