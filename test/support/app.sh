# A script sources this to move into a new, empty program that has added the package, as a user's
# would. $package is then the package's folder. The program is removed when the script ends.

package=$(pwd)
folder=$(mktemp -d)
trap 'rm -rf "$folder"' EXIT
stet new "$folder/app" tool empty > "$folder/log" 2>&1 || { cat "$folder/log"; exit 1; }
cd "$folder/app"
stet add "$package" gfx/miptile > "$folder/log" 2>&1 || { cat "$folder/log"; exit 1; }
