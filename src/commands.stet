// Carries out the requests. One that writes returns only once that's safely on disk.
part commands/saving, commands/restarting, proofs/lookups, proofs/privacy

import server/saved_state
import ./commit { commit, Effect }
import ./gather
import ./layout { Axis, Deal, Layout, Piece, Worker }
import ./matrix { Matrix }
import ./pace
import ./piece_files { FileId, PiecesFolder }
import ./proofs/change { Change }
import ./protocol { PieceAddress, Reply, Request, Target }
import ./quota { Gibibytes }
import ./rejection { Rejection }
import ./reserve { Reserve }
import ./series { Series }
import ./state { database, SeriesKey, State }
import ./step { MatrixId, Member, Members, Name, Step, StepMatrix, Version }
import ./upload { Upload }

// `quota` is for each owner.
pub data Storage { pieces_folder: read PiecesFolder, quota: Gibibytes }

// A client that has signed in.
pub data Session { owner: Text, storage: Storage }

// `body` is what followed the request's line.
pub fn Session.run(self, request: Request, body: [u8]) -> Reply {
  // **A request reads and changes only its own owner's names.** proofs/privacy.stet has the rest.
  claim before State.series_of(_, key) { key.0 == @owner }
  claim before State.begin(_, key, _, _, limit) { key.0 == @owner and limit == @storage.quota }
  claim before State.add_piece(_, key, _) { key.0 == @owner }

  // What's begun, saved or read is what the request named.
  claim before State.begin(_, key, version, members, _) {
    request == :begin(key.1, version, members)
  }

  claim before Session.put(_, target, address, bytes) {
    request is :put(named, at, _) and named == target and at == address and bytes == body
  }

  claim before Session.get(_, _, target, deal, address) { request == :get(target, deal, address) }

  // **A name is dropped only when its owner asks for that.**
  claim before State.drop(_, key) { request is :drop(name) and key == (@owner, name) }

  // **A step is given up only when its owner names it,** and that's saved before it's confirmed.
  claim before State.abandon(_, key, version) {
    key.0 == @owner and request == :abandon(key.1, version)
  }

  claim if succeeds and request is :abandon(_, _) {
    State.abandon returned _ and saved_state.Database.change returned _
  }

  // These are how an owner frees space, so they mustn't be refused for the lack of it.
  claim before State.abandon(_, _, _) { saved_state.Tx.allow_when_full called }
  claim before State.drop(_, _) { saved_state.Tx.allow_when_full called }

  match request {
    :begin(name, version, members) => {
      @begin(name, version, members)
      :done
    }
    :put(target, address, _) => {
      @put(target, address, body)
      :done
    }
    :status(target) => :words(@status(database.state(), target))
    :missing(target, from) => @missing(database.state(), target, from)
    :latest(name) => :words(@latest(database.state(), name))
    :share(target, deal, worker) => :words(@share(database.state(), target, deal, worker))
    :get(target, deal, address) => :piece(@get(database.state(), target, deal, address))
    :abandon(name, version) => {
      commit(:frees_space, state => state.abandon((@owner, name), version))
      :done
    }
    :drop(name) => {
      commit(:frees_space, state => state.drop((@owner, name)))
      :done
    }
  }
}

fn Session.find(self, state: State, target: Target) -> StepMatrix {
  // **Steps and matrices are never mixed.** A piece can only go to the name, attempt, step and
  // label that it's for.
  spec series = state.series_of((@owner, target.name))
  claim if succeeds {
    result.version == target.version
      and (result == series.sealed?.find(target.label)
        or result == series.draft?.step.find(target.label))
  }

  step = state.series_of((@owner, target.name)).find(target.version) else fail Rejection.unknown
  step.find(target.label) else fail Rejection.unknown
}

fn find_piece(layout: Layout, address: PieceAddress) -> Piece {
  layout.piece(address.worker, address.number) else fail Rejection.outside
}
