// Puts a time limit on TLS handshakes, which the HTTP client would otherwise give up to 10 s. A
// pool only knows that its server is swamped from handshakes that time out.
import net
import tasks
import tls { Identity, Tls, TrustStore }

pub data Limit { timeout: Duration }

pub Limit is Tls {
  fn connect(
    self,
    conn: net.Conn,
    name: net.Host,
    alpn: [Str],
    trust: TrustStore?,
    identity: Identity?,
  ) -> Tls.connect {
    tasks.limit_waits(@timeout, () => Tls.connect(conn, name, alpn, trust, identity))
  }

  forward load_identity,
    identity_from_pem,
    identity_with_same_key,
    release,
    load_trust,
    any_trust,
    any_roots,
    any_name,
    plus_system_roots,
    client_versions,
    server_versions,
    optional_client_certificate,
    share_session,
    hello,
    accept,
    server_certificates,
    sign_handshake,
    peer_names,
    peer_certificate,
    peer_chain,
    agreed,
    export_keying_material,
    ending
}
