// Starts the real server on a simulated network, disk and clock. A test that does so is a scene,
// and scenes/ has a file of them for each subject:
//
//   steps          No scenes, but the steps that they share, such as `start_game`. Read it first
//   games          Starting, listing and deleting games, and their titles
//   key            The key that it takes to start a game
//   accounts       Deleting an account
//   village_names  Which names a river may have, and which village a typed name means
//   players        Invitations and seats
//   projects       Proposals, offers and cancellations
//   floods         Ending a year
//   reports        A report's numbers and sentences
//   previews       Trying a plan before its flood
//   reckonings     What lasting works have cost and saved over the years
//   drawn_moves    Drawn moves, whose replies are compared with the plain model's
//   privacy        Who can learn what of a game, and searches for a request that breaks a rule
import server/scenarios

pub fn with_server(scenario: fn()) { scenarios.run(main, scenario) }

pub fn with_server_set_to(settings: [Str], scenario: fn()) {
  scenarios.run(main, settings: settings, scenario)
}

// For a scene that starts the server itself.
pub fn with_server_stopped(scenario: fn()) { scenarios.run(main, autostart: false, scenario) }
