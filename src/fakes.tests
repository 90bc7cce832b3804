// Helpers for tests that build a checklist by themselves.
import server/attachments
import ./file_contents { Contents }

// Contents that aren't stored anywhere, so they can't be downloaded.
pub fn fake_contents(bytes: Str, uploaded_to: Str = "a") -> Contents {
  Contents(attachments.fake_file(bytes), uploaded_to)
}
