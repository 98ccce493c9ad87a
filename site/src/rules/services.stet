// The services that a technician can say her mail is on. Many customers share each one's servers.
import addr { Net }
import ./host { Host }

const microsoft_names: List<Text> = ["outlook.com", "office365.com", "exchangelabs.com"]
const google_names: List<Text> = ["google.com"]
const microsoft_network = addr.parse_net("2603:1080::/25") else panic("it's a network")
const google_network = addr.parse_net("2002:a00::/24") else panic("it's a network")

pub table Service | title: Str         | names: [Text]   | network: Net      | entrance: Str {
  microsoft       | "Microsoft 365"    | microsoft_names | microsoft_network | "mail.protection.outlook.com"
  google          | "Google Workspace" | google_names    | google_network    | "mx.google.com"
}

pub fn read_service(typed: Str) -> Service? {
  Service.all.first_where(service => service.title.equals_no_case_ascii(typed.trim()))
}

pub fn service_of(host: Host) -> Service? {
  Service.all.first_where(service => match host {
    :name(_) => service.names.any(domain => is_under(host, domain))
    :address(address) => service.network.contains(address)
  })
}

// An entrance takes mail from anyone. A service's other hops are its inner ones.
pub fn Service.is_entrance(self, host: Host) -> Bool { is_under(host, @entrance) }

fn is_under(host: Host, domain: Str) -> Bool {
  host is :name(name) and (name == domain or name.ends_with(".{domain}"))
}
