"""A pretend company that speaks PROTOCOL.md, for the demo and for the scripts in test/.

`python3 test/company.py FOLDER` sets FOLDER up for rotate, and serves for five minutes.
"""
import json
import secrets
import sys
import threading
import time
from http.server import BaseHTTPRequestHandler, ThreadingHTTPServer
from pathlib import Path
from urllib.parse import parse_qs, urlsplit

ROLES = {"wifi": "wireless", "vpn": "remote_access", "mdm": "management"}


def token_for(laptop, gateway, generation):
    return f"secret-{laptop}-{gateway}-{generation}"


class Company:
    def __init__(self, roles=ROLES):
        self.roles = roles
        self.accepted = {gateway: [1] for gateway in roles}
        self.connected = {gateway: {} for gateway in roles}
        self.tokens = {}
        self.wakes = {}
        # The laptops and gateways whose new tokens never work.
        self.broken = set()
        self.lock = threading.Lock()
        self.started = time.monotonic()

    def enroll(self, laptop, is_awake, gateways=None, generation=1):
        """`is_awake` is given the number of seconds since the company started."""
        self.wakes[laptop] = is_awake
        for gateway in gateways or self.roles:
            self.connected[gateway][laptop] = generation
            self.tokens[laptop, gateway] = {generation: token_for(laptop, gateway, generation)}

    def can_reach(self, laptop):
        return self.wakes[laptop](time.monotonic() - self.started) and self.has_route(laptop)

    def has_route(self, laptop):
        roles = {
            role
            for name, role in self.roles.items()
            if self.connected[name].get(laptop) in self.accepted[name]
        }
        return "management" in roles and ("wireless" in roles or "remote_access" in roles)

    def as_gateway(self, name, route, fields):
        accepted, connected = self.accepted[name], self.connected[name]
        match route:
            case ["GET", "status"]:
                return 200, {"gateway": name, "generations": accepted, "laptops": connected}
            case ["GET", "connection"]:
                return 200, {"generation": connected[fields["laptop"]]}
            case ["POST", "tokens"]:
                return 200, {"token": token_for(fields["laptop"], name, fields["generation"])}
            case ["PUT", "generations", number]:
                wanted = sorted({*accepted, int(number)})
                if len(wanted) > 2:
                    return 409, {}
                self.accepted[name] = wanted
                return 200, {}
            case ["DELETE", "generations", number]:
                self.accepted[name] = [kept for kept in accepted if kept != int(number)]
                return 200, {}
        return 404, {}

    def as_server(self, route, fields):
        if route == ["GET", "awake"]:
            return 200, {"laptops": [laptop for laptop in self.wakes if self.can_reach(laptop)]}
        laptop, gateway, generation = fields["laptop"], fields["gateway"], fields["generation"]
        held = self.tokens[laptop, gateway]
        if not self.can_reach(laptop):
            return 409, {}
        if route == ["POST", "install"] and fields["keep"] in held:
            held[generation] = fields["token"]
            return 200, {}
        if route == ["POST", "connect"]:
            is_right = held.get(generation) == token_for(laptop, gateway, generation)
            is_newer = generation > self.connected[gateway][laptop]
            works = is_right and (laptop, gateway) not in self.broken
            if works and is_newer and generation in self.accepted[gateway]:
                self.connected[gateway][laptop] = generation
            return 200, {}
        return 409, {}

    def serve(self, folder, **more_keys):
        """Serves in the background, and writes rotation.json and the keys in the folder."""
        (folder / "keys").mkdir(parents=True, exist_ok=True)
        gateways = [
            {"name": name, "role": role, "url": self.listen(name, folder / f"keys/gateway-{name}")}
            for name, role in self.roles.items()
        ]
        server = self.listen("server", folder / "keys/server")
        config = {"new_generation": 2, "server": server, "gateways": gateways, **more_keys}
        (folder / "rotation.json").write_text(json.dumps(config, indent=2) + "\n")

    def listen(self, service, key_file):
        server = Server(("127.0.0.1", 0), Handler)
        server.company, server.service, server.key = self, service, secrets.token_hex(16)
        key_file.write_text(server.key + "\n")
        threading.Thread(target=server.serve_forever, daemon=True).start()
        return f"http://127.0.0.1:{server.server_port}"


class Server(ThreadingHTTPServer):
    request_queue_size = 256

    def handle_error(self, request, client_address):
        # A run that's killed, or reaches its deadline, hangs up in the middle of calls.
        if not isinstance(sys.exc_info()[1], ConnectionError):
            super().handle_error(request, client_address)


class Handler(BaseHTTPRequestHandler):
    protocol_version = "HTTP/1.1"
    disable_nagle_algorithm = True

    def respond(self):
        url = urlsplit(self.path)
        route = [self.command, *url.path.split("/")[1:]]
        fields = {name: values[0] for name, values in parse_qs(url.query).items()}
        fields |= json.loads(self.rfile.read(int(self.headers.get("content-length", 0))) or "{}")
        company, service = self.server.company, self.server.service
        with company.lock:
            if self.headers.get("authorization") != f"Bearer {self.server.key}":
                status, answer = 401, {}
            elif service == "server":
                status, answer = company.as_server(route, fields)
            else:
                status, answer = company.as_gateway(service, route, fields)
            body = json.dumps(answer).encode()
        self.send_response(status)
        self.send_header("content-type", "application/json")
        self.send_header("content-length", str(len(body)))
        self.end_headers()
        self.wfile.write(body)

    do_GET = do_POST = do_PUT = do_DELETE = respond

    def log_message(self, *_):
        pass


if __name__ == "__main__":
    demo = Company()
    demo.enroll("ann", lambda seconds: True)
    demo.enroll("bo", lambda seconds: seconds % 8 >= 5)
    demo.enroll("cy", lambda seconds: False, gateways=["vpn", "mdm"])
    demo.serve(Path(sys.argv[1]))
    time.sleep(300)
