// Speeches that tests in several files enter.

const chorus =
  "αἴλινον αἴλινον εἰπέ, // τὸ δ᾽ εὖ νικάτω. | Sing sorrow, sorrow, // but let the good prevail."

// Its first and third speeches are the same.
pub const choral_ode: [Str] = [
  chorus,
  "τῶι πάθει μάθος | We learn by suffering.",
  chorus,
  "οἴμοι. | Alas!",
  "εὐαγγέλου φανέντος | when the good news shines out",
]

// Its first caption has nine words, and ends with "happy".
pub const omen = "κύριός εἰμι θροεῖν ὅδιον κράτος αἴσιον ἀνδρῶν ἐκτελέων | I have the power to tell of the happy omen that sent strong men on their road."
