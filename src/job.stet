// A job is a folder, which has what the operator wrote and, in out/, what the mailer writes.
import io
import json { Json }
import settings
import smtp
import system
import ./address { Address, CustomerKey }
import ./aliases { Aliases }
import ./customers { Customer }
import ./domains { Domain }
import ./journal { Listed }
import ./ledger
import ./opt_outs
import ./template { Template }

pub type Positive = Int where it >= 1, "must be at least 1"

// What job.json holds.
pub data Config is Json {
  from: Text,
  from_name: Text = "",
  deadline: Moment,
  server: system.Setting,                      // HOST:PORT, for any domain not in `servers`
  servers: Map<Text, system.Setting> = Map(),  // by domain
  conversations: Positive = 16,
  conversations_per_domain: Positive = 4,
  reply_seconds: Positive = 300,  // This is what RFC 5321 asks for.
  first_wins: List<Text> = [],    // columns on which a customer's rows may differ
  // This is decoded later, since the library wouldn't say which setting has a bad value.
  aliases: json.RawJson? = none,
}

pub type Job {
  pub readonly folder: Path,
  pub readonly config: Config,
  pub readonly sender: smtp.Mailbox,
  pub readonly aliases: Aliases,
  pub readonly customers: List<Customer>,
  pub readonly notice: Template,
  default_server: settings.Peer,
  servers: Map<Domain, settings.Peer>,
}

// A mistake in the operator's files.
pub data Unusable { message: LogLine }

// Another run has the job.
pub data Busy {}

// The job has a ledger, so it isn't new, but it has no journal.
pub data LostJournal { example: Text? }

LostJournal is Shown {
  fn text(self) -> LogLine {
    loss: LogLine = if @example is some(address) { ", though the ledger has {address}" } else { "" }
    "out/journal is missing{loss}. Put it back, or remove out/ledger.csv to mail everyone again"
  }
}

pub fn Job.read(take folder: Path, take config: Config) -> Job {
  claim if succeeds {
    any customers.read(_, used) returned list {
      identical(used, result.aliases) and identical(list, result.customers)
    }
  }

  // The sender isn't a customer, so aliases have nothing to do with them.
  from = Address.read(config.from, Aliases.empty())
    else fail unusable("job.json", "\"from\" isn't an address")
  sender = smtp.Mailbox { name: config.from_name, address: from.envelope }
  smtp.Mail { sender, subject: "", text: "" }.validate() catch _ {
    fail unusable("job.json", "\"from_name\" has a control character")
  }

  aliases = read_aliases(config.aliases)
  default_server = read_server(config.server)
  servers = read_servers(config.servers, aliases)
  list = read_list(read_text("{folder}/recipients.csv"), config.first_wins, aliases)
  notice_text = read_text("{folder}/notice.txt")
  notice = Template.read(notice_text, config.first_wins) catch template.Problem(problem) {
    fail unusable("notice.txt", problem.message)
  }

  job = Job { folder, config, sender, aliases, customers: list, notice, default_server, servers }
  if io.exists(job.ledger_path()) and not io.exists(job.journal_path()) {
    fail LostJournal { example: job.read_ledger().first()?.written }
  }

  job
}

pub fn Job.read_opt_outs(self) -> Set<CustomerKey> {
  claim if succeeds { last opt_outs.read(_, @aliases) returned result }

  opt_outs.read(@read_opt_out_text(), @aliases) catch opt_outs.UnreadableLine(line) {
    fail unusable_opt_out(line)
  }
}

// The file has to be there even if it's empty, so that a misnamed list isn't taken for no list.
pub fn Job.read_opt_out_text(self) -> Text { read_text(@opt_out_path()) }

pub fn unusable_opt_out(line: opt_outs.UnreadableLine) -> Unusable {
  unusable("opt-out.txt", "{line}")
}

// A disk that fails isn't taken for a missing ledger, since that could hide an older journal.
pub fn Job.read_ledger(self) -> List<Listed> {
  text = io.read_text(@ledger_path()) catch e {
    if e.reason is :missing | :not_utf8 | :is_folder { return [] }
    fail e
  }

  ledger.listed_in(text)
}

pub fn Job.server_for(self, domain: Domain) -> settings.Peer {
  @servers.get(domain) else @default_server
}

pub fn Job.time_left(self) -> Duration { @config.deadline - Clock.now() }
pub fn Job.patience(self) -> Duration { Duration.from_seconds(@config.reply_seconds) }

// Keeps other runs from writing in out/ until the result is dropped.
pub fn Job.lock(self) -> io.Lock {
  io.make_folders("{@folder}/out")
  io.lock("{@folder}/out/", wait: 0s) catch io.Error { reason: :busy, .. } { fail Busy {} }
}

pub fn Job.ledger_path(self) -> Path { "{@folder}/out/ledger.csv" }
pub fn Job.opt_out_path(self) -> Path { "{@folder}/opt-out.txt" }
pub fn Job.journal_path(self) -> Path { "{@folder}/out/journal" }

fn read_list(text: Str, first_wins: [Text], aliases: Aliases) -> List<Customer> {
  (list, columns) = (customers.read(text, aliases), customers.columns(text)) catch e {
    fail unusable("recipients.csv", "{e}")
  }

  if first_wins.first_where(name => not columns.has(template.field_name(name))) is some(name) {
    fail unusable("job.json", "\"first_wins\" has {name}, which isn't a column of recipients.csv")
  }

  list
}

fn read_aliases(setting: json.RawJson?) -> Aliases {
  raw = setting else return Aliases.empty()
  written = raw.decode<Map<Text, Text>>() catch _ {
    fail unusable("job.json", "\"aliases\" has to give each alias one main domain, in quotes")
  }

  Aliases.read(written) catch e { fail unusable("job.json", "{e}") }
}

fn read_servers(
  written: Map<Text, system.Setting>,
  aliases: Aliases,
) -> Map<Domain, settings.Peer> {
  var servers = Map<Domain, settings.Peer>()
  for name, server in written {
    domain = Domain.read(name) else fail unusable("job.json", "{name} isn't a domain")
    if servers.has(domain) { fail unusable("job.json", "{name} has two servers") }
    if aliases.is_alias(domain) {
      fail unusable("job.json", "\"aliases\" has {name}, so it can't have a server")
    }

    servers[domain] = read_server(server)
  }

  servers
}

fn read_server(written: system.Setting) -> settings.Peer {
  settings.parse_peer(written) else fail unusable("job.json", "a server has to be HOST:PORT")
}

fn read_text(path: Path) -> Text {
  io.read_text(path) catch e { fail Unusable { message: "{e}" } }
}

fn unusable(file: Literal, problem: LogLine) -> Unusable {
  Unusable { message: "{file}: {problem}" }
}
