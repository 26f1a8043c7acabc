// A study, as it's stored.
import ./features { Features, Name }

pub data Study { title: Name, features: Features }
