// Checks the built server over real sockets.
import exec
import net
import settings

const token: Literal = "director-0123456789abcdef"
const sensor_key: Literal = "sensor-key-0123456789abcdef0123456789"

fn main() {
  program = Env.get("PROGRAM") else panic("PROGRAM isn't set")
  port = settings.port("PORT") else panic("PORT isn't set")
  command = exec.any_program(program, ["--listen", "127.0.0.1:{port}"])
  variables: List<exec.EnvVar> = [
    exec.EnvVar { name: "TOKENS", value: "director:{token}" },
    exec.EnvVar { name: "SENSOR_KEY", value: "{sensor_key}" },
  ]
  start = exec.Start { output: :pipe, error: :inherit, settings: variables }
  :started(server) = exec.start(command, start) else panic("the server didn't start")
  if Exec.stream(server, :output)?.next() is none { panic("the server didn't start") }

  director = net.connect("127.0.0.1", port)
  director.add("AUTH {token}\n".bytes)
  if (director.next() else []) != "OK director\n".bytes { panic("the token was refused") }
  director.add("SECTION surdo x.\n".bytes)
  if (director.next() else []) != "OK\n".bytes { panic("the section was refused") }
  if exec.stop(server, :term, 10s) is not :exited(0) { panic("the server didn't stop cleanly") }
}
