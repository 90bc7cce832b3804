// A stored file's bytes, bound to the request that they were uploaded to. The library's File never
// leaves this module, so no other code can bind it to a second request.
import server/attachments
import server/http
import server/store
import ./state { database }

pub type Contents {
  file: attachments.File,
  pub readonly uploaded_to: Text?,  // a request's id, or none if an earlier version saved the file
}

pub Contents is store.Row

pub fn Contents.new(take file: attachments.File, request_id: Str) -> Contents {
  Contents { file, uploaded_to: Text(request_id) }
}

// No request can gain such a file, so it stays in the one that has it.
pub fn from_earlier_version(take file: attachments.File) -> Contents {
  Contents { file, uploaded_to: none }
}

pub fn Contents.sha256(self) -> Str { @file.sha256 }

pub fn Contents.send(self, call: http.Request, name: Str, edit out: http.Stream) {
  folder = database.upload_folder()
  attachments.send(call, folder, @file, "application/octet-stream", name, edit out)
}
