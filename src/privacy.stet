// Decides who may read and write a new output, which holds the same data as its input.
import file_details
import io

pub type Mode = Int where 0 <= it <= 0o777

// Returns the mode that a new output is created with. The system takes the umask off.
pub fn output_mode(input: io.File) -> Mode {
  0o600 | (file_details.metadata_of(input).mode & 0o066)
}
