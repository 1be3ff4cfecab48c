// The documents that are waiting to be sent. Each upload has a folder of its own, where a file is
// named by its digest.
import codec
import io
import sha256
import ./item { Digest }

pub type UploadId = Text

const upload_id_bytes = 16

// Whether `begin_upload` could have chosen this name.
pub fn is_upload_id(name: Str) -> Bool {
  name.size == 2 * upload_id_bytes and name.bytes.all(c => c is '0'..='9' | 'a'..='f')
}

pub type Spool { top: Path }

pub fn Spool.open(top: Path) -> Spool {
  io.make_folders(top)
  Spool { top }
}

// Unlike `Spool.open`, this doesn't make the folder.
pub fn has_documents(top: Path) -> Bool {
  io.exists(top)
    and Spool { top }.uploads().any(upload => not io.list_names("{top}/{upload}").is_empty())
}

pub fn Spool.begin_upload(self) -> UploadId {
  claim if succeeds { is_upload_id(result) }

  upload = codec.hex(Random.bytes(upload_id_bytes))
  io.make_folders("{@top}/{upload}")
  upload
}

// The document isn't sure to survive a power failure until `finish_upload` returns.
pub fn Spool.add(self, upload: UploadId, contents: [u8]) -> Digest {
  claim if succeeds { result == digest_of(contents) }
  claim before io.save(file, saved, _) {
    saved == contents and identical(file, @file(upload, digest_of(contents)))
  }

  digest = digest_of(contents)
  io.save(@file(upload, digest), contents, durable: false)
  digest
}

pub fn Spool.finish_upload(self, upload: UploadId) { io.sync_tree("{@top}/{upload}") }

pub fn Spool.file(self, upload: UploadId, document: Digest) -> Path { "{@top}/{upload}/{document}" }

// Returns none if the file is gone, or isn't the document that was screened.
pub fn Spool.read(self, upload: UploadId, document: Digest) -> List<u8>? {
  claim if succeeds and result is some(contents) {
    digest_of(contents) == document
      and last io.read(file, _) returned found
      and identical(file, @file(upload, document))
      and found == contents
  }

  contents = io.read(@file(upload, document)) catch io.Error { reason: :missing, .. } {
    return none
  }

  if digest_of(contents) == document { contents } else { none }
}

// The folder may have other people's files too, as /var/spool does.
pub fn Spool.uploads(self) -> List<UploadId> {
  io.list_names(@top).filter(name => is_upload_id(name))
}

// A folder that can't be removed now is found again when the daemon next starts.
pub fn Spool.discard(self, upload: UploadId) {
  io.remove_tree("{@top}/{upload}") catch e { Log.line("can't remove old documents: {e}") }
}

pub fn digest_of(contents: [u8]) -> Digest { codec.hex(sha256.sha256(contents)) }

expect digest_of("abc") == "ba7816bf8f01cfea414140de5dae2223b00361a396177a9cb410ff61f20015ad"
