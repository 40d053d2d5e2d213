// An issue of the magazine.
import ./wording { Title }

pub data Issue { title: Title, planned_at: Moment }
