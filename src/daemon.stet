// Opens the store and the socket, and serves until SIGTERM.
import cli
import net
import system
import server/listener
import server/saved_state
import ./session
import ./state { database }

pub data Options {
  data: cli.File,  // the folder for the daemon's records
}

pub Options is cli.Cli { data as "--data FOLDER" }

const listener_options = listener.Options { shutdown_timeout: 10s }

pub fn serve(socket_path: Path, options: Options) {
  system.private_file_modes()
  folder = options.data.path()
  with saved_state.Store = database.open_in("{folder}/store") {
    socket = net.listen_at(socket_path)
    database.upkeep().run(
      () => listener.serve_on(
        socket,
        listener_options,
        () => Net.accept(socket),
        connection => session.serve(edit connection),
        session.say_goodbye,
      )
    )
  }
}
