// The seconds that pass on the plain in one of the page's steps, at its usual pace and with Hurry.
pub const usual_step: F32 = 1.0 / 60.0
pub const hurried_step = usual_step * 4
