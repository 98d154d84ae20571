// An album, as it's saved.
import ../share/bilingual { Bilingual }

pub data Album { title: Bilingual }
