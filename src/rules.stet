// What may be done with a part. Nothing here reads the database or the clock.
import json { Json }
import sql { Row }

// What a donor asks for. An `other` condition is shown with its parts, for people to keep.
pub type Kind = keep_together | no_loan | no_exhibit | no_regrouping | no_disposal | other
pub Kind is Json
pub Kind is Row
