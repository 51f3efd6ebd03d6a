// Runs the built server with real sockets.
import exec
import net
import settings
import unix

fn main() {
  program = Env.get("PROGRAM") else panic("PROGRAM isn't set")
  port = settings.port("PORT") else panic("PORT isn't set")
  command = exec.any_program(program, ["--listen", "127.0.0.1:{port}", "--berths", "north"])
  tokens = [
    exec.EnvVar { name: "OFFICE_TOKENS", value: "olga:token-for-tests-office" },
    exec.EnvVar { name: "AGENT_TOKENS", value: "ann:token-for-tests-ann" },
  ]
  start = exec.Start { output: :pipe, error: :inherit, settings: tokens }
  :started(server) = exec.start(command, start) else panic("the server didn't start")
  if Exec.stream(server, :output)?.next() is none { panic("the server didn't start") }

  client = net.connect("127.0.0.1", port)
  client.add("LOGIN token-for-tests-ann\n".bytes)
  if (client.next() else []) != "OK agent\n".bytes { panic("the token was refused") }
  client.add("ARRIVE aurora\n".bytes)
  if (client.next() else []) != "OK arrived\n".bytes { panic("the arrival was refused") }

  // On Windows, :term is a kill.
  stopped = exec.stop(server, :term, 10s)
  if stopped is not :exited(0) and Process.system() is not :windows {
    panic("the server didn't stop cleanly")
  }
}
