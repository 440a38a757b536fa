// A server that reports its delays when it's asked. README.md shows this.

import latency { Recorder }
import net
import settings
import server/auth
import server/http
import server/verbs { Verbs }

fn figures(recorder: Recorder) -> http.Response {
  var collector = recorder.collector()
  held = collector.hold()
  response = http.text(200, "{held.interval().raw}")
  held.confirm()
  response
}

fn serve_figures(recorder: Recorder, port: net.Port) {
  http.serve("127.0.0.1", port, http.Config {}, auth.no_sign_in, http.json_errors, router => {
    router.write("POST /figures", (_: http.Anyone<http.NoLimit>) => figures(recorder))
  })
}

fn main() {
  with latency.Recording = latency.Memory {} {
    recorder = Recorder.new()
    writer = recorder.join()
    for delay in 1..=100 { writer.record(delay) }
    serve_figures(recorder, settings.port("PORT") else 8080)
  }
}
